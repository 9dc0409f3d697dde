courier,platform,district,start,end
M001,Antar,Menteng,2026-12-01 08:25,2026-12-01 16:41
M001,Kilat,Cilandak,2026-12-01 09:10,2026-12-01 16:41
M001,Antar,Tebet,2026-12-02 06:47,2026-12-02 17:28
M001,Kilat,Menteng,2026-12-02 07:32,2026-12-02 17:28
M002,Antar,Menteng,2026-12-01 08:09,2026-12-01 17:54
M002,Kilat,Menteng,2026-12-01 08:54,2026-12-01 17:54
M002,Antar,Tebet,2026-12-02 08:19,2026-12-02 17:15
M002,Kilat,Tebet,2026-12-02 09:04,2026-12-02 17:15
M003,Antar,Menteng,2026-12-01 09:58,2026-12-01 20:18
M003,Kilat,Tebet,2026-12-01 10:43,2026-12-01 20:18
M003,Antar,Tebet,2026-12-02 09:52,2026-12-02 19:07
M003,Kilat,Menteng,2026-12-02 10:37,2026-12-02 19:07
M004,Antar,Cilandak,2026-12-01 09:19,2026-12-01 18:42
M004,Kilat,Tebet,2026-12-01 10:04,2026-12-01 18:42
M004,Laju,Tebet,2026-12-01 10:49,2026-12-01 18:42
M004,Antar,Menteng,2026-12-02 06:45,2026-12-02 17:00
M004,Kilat,Tebet,2026-12-02 07:30,2026-12-02 17:00
M004,Laju,Tebet,2026-12-02 08:15,2026-12-02 17:00
M005,Antar,Tebet,2026-12-01 06:25,2026-12-01 15:33
M005,Kilat,Cilandak,2026-12-01 07:10,2026-12-01 15:33
M005,Antar,Menteng,2026-12-02 09:14,2026-12-02 19:29
M005,Kilat,Cilandak,2026-12-02 09:59,2026-12-02 19:29
M006,Antar,Tebet,2026-12-01 09:16,2026-12-01 17:34
M006,Kilat,Cilandak,2026-12-01 10:01,2026-12-01 17:34
M006,Antar,Menteng,2026-12-02 07:40,2026-12-02 18:03
M006,Kilat,Cilandak,2026-12-02 08:25,2026-12-02 18:03
M007,Antar,Cilandak,2026-12-01 09:12,2026-12-01 17:55
M007,Kilat,Cilandak,2026-12-01 09:57,2026-12-01 17:55
M007,Antar,Tebet,2026-12-02 08:58,2026-12-02 19:21
M007,Kilat,Tebet,2026-12-02 09:43,2026-12-02 19:21
M008,Antar,Menteng,2026-12-01 06:24,2026-12-01 16:08
M008,Kilat,Cilandak,2026-12-01 07:09,2026-12-01 16:08
M008,Laju,Tebet,2026-12-01 07:54,2026-12-01 16:08
M008,Antar,Tebet,2026-12-02 06:17,2026-12-02 16:58
M008,Kilat,Tebet,2026-12-02 07:02,2026-12-02 16:58
M008,Laju,Tebet,2026-12-02 07:47,2026-12-02 16:58
