courier,time,km
M001,2026-12-01 08:25,22611
M001,2026-12-01 16:42,22694
M001,2026-12-02 06:47,22695
M001,2026-12-02 17:28,22828
M002,2026-12-01 08:09,31193
M002,2026-12-01 17:54,31301
M002,2026-12-02 08:19,31307
M002,2026-12-02 17:15,31400
M003,2026-12-01 09:58,54706
M003,2026-12-01 20:18,54813
M003,2026-12-02 09:52,54821
M003,2026-12-02 19:07,54947
M004,2026-12-01 09:19,70723
M004,2026-12-01 18:46,70830
M004,2026-12-02 06:45,70830
M004,2026-12-02 17:00,70925
M005,2026-12-01 06:25,87372
M005,2026-12-01 15:54,87500
M005,2026-12-02 09:14,87505
M005,2026-12-02 19:29,87622
M006,2026-12-01 09:16,28350
M006,2026-12-01 17:34,28453
M006,2026-12-02 07:40,28456
M006,2026-12-02 18:03,28547
M007,2026-12-01 09:12,54531
M007,2026-12-01 17:55,54642
M007,2026-12-02 08:58,54651
M007,2026-12-02 19:44,54769
M008,2026-12-01 06:24,47496
M008,2026-12-01 16:33,47614
M008,2026-12-02 06:17,47618
M008,2026-12-02 17:06,47742
