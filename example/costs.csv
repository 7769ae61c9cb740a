campaign,country,date,end_date,cost
Video,US,2026-12-01,,6.00
Video,DE,2026-12-02,,2.00
Video,US,2026-12-07,2026-12-13,8.00
Search,,2026-12-01,2026-12-15,5.00
