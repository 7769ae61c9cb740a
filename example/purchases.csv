player,date,amount
ann,2026-12-02,1.99
ann,2026-12-08,4.99
bo,2026-12-09,9.99
cy,2026-12-09,0.99
di,2026-12-09,2.99
di,2026-12-10,-2.99
ed,2026-12-11,4.99
flo,2026-12-05,4.99
hal,2026-12-10,0.99
