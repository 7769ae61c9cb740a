player,date,campaign,country
ann,2026-12-01,Video,US
bo,2026-12-01,Video,US
cy,2026-12-02,Video,DE
di,2026-12-08,Video,US
ed,2026-12-10,Video,US
flo,2026-12-02,Search,US
gus,2026-12-14,Search,DE
hal,2026-12-03,,DE
