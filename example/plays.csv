player,date
ann,2026-12-01
ann,2026-12-02
ann,2026-12-08T09:15:00Z
ann,2026-12-08T21:40:00Z
bo,2026-12-02
bo,2026-12-09
cy,2026-12-09
di,2026-12-09
di,2026-12-15
ed,2026-12-11
flo,2026-12-05
gus,2026-12-15
hal,2026-12-10
