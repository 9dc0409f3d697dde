courier,platform,start,end,target,amount
M001,Kilat,2026-12-02 00:00,2026-12-03 00:00,5,15000
M002,Kilat,2026-12-01 00:00,2026-12-02 00:00,5,15000
M002,Kilat,2026-12-02 00:00,2026-12-03 00:00,5,15000
M003,Kilat,2026-12-01 00:00,2026-12-02 00:00,5,15000
M003,Kilat,2026-12-02 00:00,2026-12-03 00:00,5,15000
M005,Kilat,2026-12-01 00:00,2026-12-02 00:00,5,15000
M005,Kilat,2026-12-02 00:00,2026-12-03 00:00,5,15000
M006,Kilat,2026-12-01 00:00,2026-12-02 00:00,5,15000
M006,Kilat,2026-12-02 00:00,2026-12-03 00:00,5,15000
M007,Kilat,2026-12-01 00:00,2026-12-02 00:00,5,15000
M007,Kilat,2026-12-02 00:00,2026-12-03 00:00,5,15000
