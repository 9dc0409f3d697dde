courier,time,cost
M001,2026-12-01 08:25,23240
M001,2026-12-02 06:47,37240
M002,2026-12-01 08:09,30240
M002,2026-12-02 08:19,26040
M003,2026-12-01 09:58,29960
M003,2026-12-02 09:52,35280
M004,2026-12-01 09:19,29960
M004,2026-12-02 06:45,26600
M005,2026-12-01 06:25,35840
M005,2026-12-02 09:14,32760
M006,2026-12-01 09:16,28840
M006,2026-12-02 07:40,25480
M007,2026-12-01 09:12,31080
M007,2026-12-02 08:58,33040
M008,2026-12-01 06:24,33040
M008,2026-12-02 06:17,34720
