courier,platform,district,accepted,picked_up,ended,pay,km
M001,Kilat,Menteng,2026-12-01 08:40,2026-12-01 08:54,2026-12-01 09:21,17100,9
M001,Kilat,Menteng,2026-12-01 09:24,2026-12-01 09:34,2026-12-01 09:40,9000,2
M001,Antar,Tebet,2026-12-01 10:25,2026-12-01 10:33,2026-12-01 11:00,20700,9
M001,Antar,Cilandak,2026-12-01 11:34,2026-12-01 11:38,2026-12-01 11:59,16100,7
M001,Antar,Cilandak,2026-12-01 12:37,2026-12-01 12:51,2026-12-01 13:15,18400,8
M001,Antar,Menteng,2026-12-01 13:58,2026-12-01 14:05,2026-12-01 14:35,23000,10
M001,Antar,Tebet,2026-12-01 15:07,2026-12-01 15:14,2026-12-01 15:35,16100,7
M001,Kilat,Menteng,2026-12-01 16:20,2026-12-01 16:24,2026-12-01 16:42,11400,6
M001,Kilat,Tebet,2026-12-02 06:50,2026-12-02 07:00,2026-12-02 07:30,19000,10
M001,Kilat,Tebet,2026-12-02 07:46,2026-12-02 07:57,2026-12-02 08:30,20900,11
M001,Antar,Tebet,2026-12-02 09:04,2026-12-02 09:11,2026-12-02 09:38,20700,9
M001,Antar,Tebet,2026-12-02 10:01,2026-12-02 10:13,2026-12-02 10:34,16100,7
M001,Kilat,Cilandak,2026-12-02 10:36,2026-12-02 10:41,2026-12-02 11:11,19000,10
M001,Kilat,Menteng,2026-12-02 11:33,2026-12-02 11:37,2026-12-02 12:04,17100,9
M001,Kilat,Tebet,2026-12-02 12:20,2026-12-02 12:26,2026-12-02 12:38,9000,4
M001,Antar,Cilandak,2026-12-02 12:35,2026-12-02 12:47,2026-12-02 13:17,23000,10
M001,Kilat,Menteng,2026-12-02 13:46,2026-12-02 13:55,2026-12-02 14:28,20900,11
M001,Antar,Cilandak,2026-12-02 15:07,2026-12-02 15:19,2026-12-02 15:43,18400,8
M001,Antar,Menteng,2026-12-02 16:29,2026-12-02 16:33,2026-12-02 16:57,18400,8
M002,Kilat,Tebet,2026-12-01 08:22,2026-12-01 08:34,2026-12-01 08:40,9000,2
M002,Kilat,Cilandak,2026-12-01 09:27,2026-12-01 09:40,2026-12-01 10:07,17100,9
M002,Antar,Cilandak,2026-12-01 10:44,2026-12-01 10:57,2026-12-01 11:27,23000,10
M002,Kilat,Cilandak,2026-12-01 12:15,2026-12-01 12:29,2026-12-01 12:35,9000,2
M002,Kilat,Cilandak,2026-12-01 12:33,2026-12-01 12:41,2026-12-01 12:47,9000,2
M002,Antar,Cilandak,2026-12-01 12:51,2026-12-01 12:59,2026-12-01 13:20,16100,7
M002,Kilat,Tebet,2026-12-01 13:27,2026-12-01 13:33,2026-12-01 14:03,19000,10
M002,Kilat,Menteng,2026-12-01 14:41,2026-12-01 14:50,2026-12-01 15:17,17100,9
M002,Antar,Menteng,2026-12-01 15:21,2026-12-01 15:31,2026-12-01 15:49,13800,6
M002,Antar,Menteng,2026-12-01 16:36,2026-12-01 16:41,2026-12-01 16:59,13800,6
M002,Kilat,Cilandak,2026-12-01 17:09,2026-12-01 17:16,2026-12-01 17:22,9000,2
M002,Antar,Tebet,2026-12-01 17:28,2026-12-01 17:39,2026-12-01 17:51,9200,4
M002,Kilat,Tebet,2026-12-02 08:35,2026-12-02 08:47,2026-12-02 09:02,9500,5
M002,Kilat,Tebet,2026-12-02 09:24,2026-12-02 09:28,2026-12-02 09:52,15200,8
M002,Antar,Cilandak,2026-12-02 09:57,2026-12-02 10:05,2026-12-02 10:11,9000,2
M002,Kilat,Tebet,2026-12-02 10:27,2026-12-02 10:37,2026-12-02 10:49,9000,4
M002,Antar,Tebet,2026-12-02 10:54,2026-12-02 10:58,2026-12-02 11:28,23000,10
M002,Kilat,Tebet,2026-12-02 12:01,2026-12-02 12:14,2026-12-02 12:26,9000,4
M002,Antar,Cilandak,2026-12-02 12:47,2026-12-02 12:52,2026-12-02 13:13,16100,7
M002,Kilat,Menteng,2026-12-02 13:53,2026-12-02 14:00,2026-12-02 14:33,20900,11
M002,Kilat,Menteng,2026-12-02 15:12,2026-12-02 15:24,2026-12-02 15:42,11400,6
M002,Kilat,Cilandak,2026-12-02 15:59,2026-12-02 16:03,2026-12-02 16:21,11400,6
M002,Antar,Cilandak,2026-12-02 16:38,2026-12-02 16:48,2026-12-02 17:09,16100,7
M003,Kilat,Cilandak,2026-12-01 10:15,2026-12-01 10:22,2026-12-01 10:52,19000,10
M003,Antar,Tebet,2026-12-01 10:54,2026-12-01 11:00,2026-12-01 11:12,9200,4
M003,Kilat,Menteng,2026-12-01 11:26,2026-12-01 11:38,2026-12-01 12:11,20900,11
M003,Kilat,Cilandak,2026-12-01 12:29,2026-12-01 12:37,2026-12-01 12:46,9000,3
M003,Kilat,Tebet,2026-12-01 13:32,2026-12-01 13:45,2026-12-01 13:57,9000,4
M003,Antar,Menteng,2026-12-01 14:14,2026-12-01 14:19,2026-12-01 14:43,18400,8
M003,Kilat,Tebet,2026-12-01 14:48,2026-12-01 15:01,2026-12-01 15:10,9000,3
M003,Antar,Menteng,2026-12-01 15:11,2026-12-01 15:16,2026-12-01 15:49,25300,11
M003,Antar,Cilandak,2026-12-01 16:04,2026-12-01 16:12,2026-12-01 16:39,20700,9
M003,Kilat,Tebet,2026-12-01 17:28,2026-12-01 17:41,2026-12-01 17:47,9000,2
M003,Kilat,Cilandak,2026-12-01 17:49,2026-12-01 17:53,2026-12-01 18:02,9000,3
M003,Kilat,Menteng,2026-12-01 18:49,2026-12-01 18:54,2026-12-01 19:06,9000,4
M003,Antar,Menteng,2026-12-01 19:46,2026-12-01 19:51,2026-12-01 20:03,9200,4
M003,Kilat,Cilandak,2026-12-02 10:14,2026-12-02 10:19,2026-12-02 10:40,13300,7
M003,Antar,Tebet,2026-12-02 10:39,2026-12-02 10:47,2026-12-02 10:53,9000,2
M003,Kilat,Menteng,2026-12-02 11:10,2026-12-02 11:19,2026-12-02 11:43,15200,8
M003,Kilat,Cilandak,2026-12-02 11:44,2026-12-02 11:55,2026-12-02 12:28,20900,11
M003,Kilat,Cilandak,2026-12-02 12:38,2026-12-02 12:46,2026-12-02 13:07,13300,7
M003,Kilat,Menteng,2026-12-02 13:17,2026-12-02 13:24,2026-12-02 13:39,9500,5
M003,Kilat,Cilandak,2026-12-02 14:28,2026-12-02 14:39,2026-12-02 14:48,9000,3
M003,Kilat,Menteng,2026-12-02 15:26,2026-12-02 15:36,2026-12-02 15:51,9500,5
M003,Antar,Menteng,2026-12-02 16:08,2026-12-02 16:21,2026-12-02 16:42,16100,7
M003,Antar,Tebet,2026-12-02 17:00,2026-12-02 17:13,2026-12-02 17:43,23000,10
M003,Antar,Cilandak,2026-12-02 17:45,2026-12-02 17:49,2026-12-02 18:04,11500,5
M003,Kilat,Tebet,2026-12-02 18:05,2026-12-02 18:10,2026-12-02 18:40,19000,10
M003,Antar,Menteng,2026-12-02 18:38,2026-12-02 18:47,2026-12-02 19:05,13800,6
M004,Antar,Menteng,2026-12-01 09:24,2026-12-01 09:30,2026-12-01 09:42,9200,4
M004,Laju,Menteng,2026-12-01 09:45,2026-12-01 09:58,2026-12-01 10:28,26000,10
M004,Antar,Menteng,2026-12-01 10:38,2026-12-01 10:42,2026-12-01 11:12,23000,10
M004,Laju,Cilandak,2026-12-01 12:00,2026-12-01 12:07,2026-12-01 12:37,26000,10
M004,Laju,Tebet,2026-12-01 13:01,2026-12-01 13:05,2026-12-01 13:17,10400,4
M004,Antar,Tebet,2026-12-01 13:30,2026-12-01 13:40,2026-12-01 14:07,20700,9
M004,Kilat,Cilandak,2026-12-01 14:38,2026-12-01 14:49,2026-12-01 15:19,19000,10
M004,Antar,Cilandak,2026-12-01 15:37,2026-12-01 15:48,2026-12-01 16:06,13800,6
M004,Antar,Tebet,2026-12-01 16:39,2026-12-01 16:48,2026-12-01 16:54,9000,2
M004,Antar,Menteng,2026-12-01 17:28,2026-12-01 17:36,2026-12-01 17:48,9200,4
M004,Kilat,Cilandak,2026-12-01 18:21,2026-12-01 18:34,2026-12-01 18:46,9000,4
M004,Kilat,Menteng,2026-12-02 07:14,2026-12-02 07:21,2026-12-02 07:36,9500,5
M004,Kilat,Menteng,2026-12-02 08:16,2026-12-02 08:26,2026-12-02 08:41,9500,5
M004,Laju,Cilandak,2026-12-02 09:17,2026-12-02 09:31,2026-12-02 09:49,15600,6
M004,Laju,Tebet,2026-12-02 09:50,2026-12-02 09:56,2026-12-02 10:17,18200,7
M004,Kilat,Menteng,2026-12-02 10:33,2026-12-02 10:45,2026-12-02 11:03,11400,6
M004,Laju,Cilandak,2026-12-02 11:44,2026-12-02 11:57,2026-12-02 12:24,23400,9
M004,Laju,Cilandak,2026-12-02 12:59,2026-12-02 13:09,2026-12-02 13:42,28600,11
M004,Kilat,Tebet,2026-12-02 13:55,2026-12-02 14:08,2026-12-02 14:23,9500,5
M004,Laju,Menteng,2026-12-02 14:51,2026-12-02 15:05,2026-12-02 15:29,20800,8
M004,Antar,Tebet,2026-12-02 15:58,2026-12-02 16:02,2026-12-02 16:32,23000,10
M005,Antar,Menteng,2026-12-01 06:29,2026-12-01 06:36,2026-12-01 07:03,20700,9
M005,Antar,Cilandak,2026-12-01 07:25,2026-12-01 07:36,2026-12-01 07:57,16100,7
M005,Antar,Tebet,2026-12-01 08:25,2026-12-01 08:35,2026-12-01 08:44,9000,3
M005,Antar,Cilandak,2026-12-01 09:07,2026-12-01 09:15,2026-12-01 09:33,13800,6
M005,Antar,Menteng,2026-12-01 10:17,2026-12-01 10:29,2026-12-01 10:44,11500,5
M005,Antar,Menteng,2026-12-01 10:42,2026-12-01 10:49,2026-12-01 11:22,25300,11
M005,Kilat,Cilandak,2026-12-01 11:30,2026-12-01 11:42,2026-12-01 11:54,9000,4
M005,Kilat,Tebet,2026-12-01 12:10,2026-12-01 12:16,2026-12-01 12:43,17100,9
M005,Kilat,Tebet,2026-12-01 13:11,2026-12-01 13:18,2026-12-01 13:27,9000,3
M005,Kilat,Cilandak,2026-12-01 13:37,2026-12-01 13:41,2026-12-01 13:50,9000,3
M005,Antar,Tebet,2026-12-01 14:34,2026-12-01 14:42,2026-12-01 15:12,23000,10
M005,Kilat,Menteng,2026-12-01 15:13,2026-12-01 15:21,2026-12-01 15:54,20900,11
M005,Kilat,Menteng,2026-12-02 09:17,2026-12-02 09:26,2026-12-02 09:53,17100,9
M005,Kilat,Cilandak,2026-12-02 10:15,2026-12-02 10:26,2026-12-02 10:59,20900,11
M005,Antar,Menteng,2026-12-02 11:20,2026-12-02 11:24,2026-12-02 11:54,23000,10
M005,Antar,Tebet,2026-12-02 12:37,2026-12-02 12:50,2026-12-02 13:17,20700,9
M005,Kilat,Tebet,2026-12-02 14:01,2026-12-02 14:12,2026-12-02 14:24,9000,4
M005,Kilat,Tebet,2026-12-02 14:33,2026-12-02 14:37,2026-12-02 15:07,19000,10
M005,Kilat,Tebet,2026-12-02 15:41,2026-12-02 15:50,2026-12-02 16:14,15200,8
M005,Antar,Tebet,2026-12-02 16:57,2026-12-02 17:04,2026-12-02 17:31,20700,9
M005,Antar,Cilandak,2026-12-02 18:08,2026-12-02 18:22,2026-12-02 18:46,18400,8
M006,Kilat,Tebet,2026-12-01 09:27,2026-12-01 09:41,2026-12-01 10:05,15200,8
M006,Kilat,Cilandak,2026-12-01 10:11,2026-12-01 10:22,2026-12-01 10:40,11400,6
M006,Antar,Cilandak,2026-12-01 11:09,2026-12-01 11:21,2026-12-01 11:39,13800,6
M006,Antar,Tebet,2026-12-01 12:03,2026-12-01 12:08,2026-12-01 12:29,16100,7
M006,Antar,Tebet,2026-12-01 12:27,2026-12-01 12:33,2026-12-01 13:03,23000,10
M006,Kilat,Cilandak,2026-12-01 13:25,2026-12-01 13:33,2026-12-01 14:06,20900,11
M006,Antar,Cilandak,2026-12-01 14:16,2026-12-01 14:24,2026-12-01 14:45,16100,7
M006,Kilat,Tebet,2026-12-01 15:26,2026-12-01 15:38,2026-12-01 16:05,17100,9
M006,Kilat,Menteng,2026-12-01 16:12,2026-12-01 16:20,2026-12-01 16:50,19000,10
M006,Kilat,Tebet,2026-12-02 07:55,2026-12-02 08:04,2026-12-02 08:37,20900,11
M006,Antar,Menteng,2026-12-02 08:50,2026-12-02 09:03,2026-12-02 09:09,9000,2
M006,Antar,Cilandak,2026-12-02 09:33,2026-12-02 09:40,2026-12-02 09:58,13800,6
M006,Kilat,Tebet,2026-12-02 10:32,2026-12-02 10:38,2026-12-02 11:11,20900,11
M006,Antar,Tebet,2026-12-02 11:37,2026-12-02 11:43,2026-12-02 11:55,9200,4
M006,Kilat,Cilandak,2026-12-02 12:15,2026-12-02 12:22,2026-12-02 12:46,15200,8
M006,Kilat,Cilandak,2026-12-02 13:28,2026-12-02 13:33,2026-12-02 13:42,9000,3
M006,Kilat,Cilandak,2026-12-02 13:59,2026-12-02 14:05,2026-12-02 14:14,9000,3
M006,Antar,Cilandak,2026-12-02 15:02,2026-12-02 15:16,2026-12-02 15:31,11500,5
M006,Kilat,Menteng,2026-12-02 16:13,2026-12-02 16:27,2026-12-02 16:48,13300,7
M006,Antar,Menteng,2026-12-02 17:24,2026-12-02 17:31,2026-12-02 17:40,9000,3
M007,Kilat,Tebet,2026-12-01 09:38,2026-12-01 09:50,2026-12-01 10:17,17100,9
M007,Kilat,Menteng,2026-12-01 10:27,2026-12-01 10:36,2026-12-01 10:54,11400,6
M007,Antar,Cilandak,2026-12-01 10:58,2026-12-01 11:02,2026-12-01 11:11,9000,3
M007,Kilat,Menteng,2026-12-01 11:38,2026-12-01 11:51,2026-12-01 12:15,15200,8
M007,Antar,Cilandak,2026-12-01 12:37,2026-12-01 12:41,2026-12-01 12:53,9200,4
M007,Antar,Menteng,2026-12-01 12:59,2026-12-01 13:09,2026-12-01 13:42,25300,11
M007,Kilat,Cilandak,2026-12-01 13:44,2026-12-01 13:48,2026-12-01 14:06,11400,6
M007,Antar,Cilandak,2026-12-01 14:06,2026-12-01 14:14,2026-12-01 14:20,9000,2
M007,Antar,Tebet,2026-12-01 14:22,2026-12-01 14:33,2026-12-01 14:39,9000,2
M007,Kilat,Menteng,2026-12-01 15:23,2026-12-01 15:37,2026-12-01 15:52,9500,5
M007,Kilat,Tebet,2026-12-01 16:10,2026-12-01 16:24,2026-12-01 16:42,11400,6
M007,Antar,Cilandak,2026-12-01 16:54,2026-12-01 17:07,2026-12-01 17:40,25300,11
M007,Kilat,Tebet,2026-12-02 08:59,2026-12-02 09:09,2026-12-02 09:39,19000,10
M007,Kilat,Tebet,2026-12-02 10:21,2026-12-02 10:29,2026-12-02 10:38,9000,3
M007,Antar,Cilandak,2026-12-02 11:21,2026-12-02 11:27,2026-12-02 11:45,13800,6
M007,Antar,Cilandak,2026-12-02 11:45,2026-12-02 11:49,2026-12-02 12:13,18400,8
M007,Kilat,Cilandak,2026-12-02 13:02,2026-12-02 13:11,2026-12-02 13:41,19000,10
M007,Antar,Menteng,2026-12-02 13:40,2026-12-02 13:44,2026-12-02 14:14,23000,10
M007,Kilat,Menteng,2026-12-02 14:36,2026-12-02 14:48,2026-12-02 14:54,9000,2
M007,Kilat,Cilandak,2026-12-02 15:07,2026-12-02 15:15,2026-12-02 15:24,9000,3
M007,Kilat,Menteng,2026-12-02 15:24,2026-12-02 15:30,2026-12-02 15:51,13300,7
M007,Antar,Menteng,2026-12-02 16:39,2026-12-02 16:44,2026-12-02 17:02,13800,6
M007,Antar,Tebet,2026-12-02 17:31,2026-12-02 17:40,2026-12-02 18:01,16100,7
M007,Kilat,Tebet,2026-12-02 18:35,2026-12-02 18:41,2026-12-02 18:50,9000,3
M007,Antar,Cilandak,2026-12-02 19:20,2026-12-02 19:26,2026-12-02 19:44,13800,6
M008,Antar,Tebet,2026-12-01 06:26,2026-12-01 06:40,2026-12-01 06:58,13800,6
M008,Kilat,Menteng,2026-12-01 07:21,2026-12-01 07:30,2026-12-01 07:51,13300,7
M008,Laju,Cilandak,2026-12-01 08:35,2026-12-01 08:47,2026-12-01 09:17,26000,10
M008,Antar,Menteng,2026-12-01 09:21,2026-12-01 09:30,2026-12-01 09:51,16100,7
M008,Kilat,Menteng,2026-12-01 09:52,2026-12-01 10:03,2026-12-01 10:21,11400,6
M008,Kilat,Cilandak,2026-12-01 11:05,2026-12-01 11:18,2026-12-01 11:27,9000,3
M008,Laju,Menteng,2026-12-01 11:27,2026-12-01 11:40,2026-12-01 12:07,23400,9
M008,Laju,Tebet,2026-12-01 12:48,2026-12-01 12:57,2026-12-01 13:18,18200,7
M008,Kilat,Menteng,2026-12-01 13:40,2026-12-01 13:53,2026-12-01 14:20,17100,9
M008,Antar,Menteng,2026-12-01 14:49,2026-12-01 14:55,2026-12-01 15:01,9000,2
M008,Antar,Menteng,2026-12-01 15:34,2026-12-01 15:40,2026-12-01 15:49,9000,3
M008,Antar,Menteng,2026-12-01 15:49,2026-12-01 16:03,2026-12-01 16:33,23000,10
M008,Antar,Cilandak,2026-12-02 06:19,2026-12-02 06:33,2026-12-02 06:48,11500,5
M008,Antar,Menteng,2026-12-02 07:12,2026-12-02 07:21,2026-12-02 07:54,25300,11
M008,Antar,Cilandak,2026-12-02 08:05,2026-12-02 08:16,2026-12-02 08:49,25300,11
M008,Laju,Cilandak,2026-12-02 09:14,2026-12-02 09:26,2026-12-02 09:47,18200,7
M008,Antar,Cilandak,2026-12-02 10:30,2026-12-02 10:40,2026-12-02 10:58,13800,6
M008,Laju,Menteng,2026-12-02 11:42,2026-12-02 11:54,2026-12-02 12:18,20800,8
M008,Laju,Tebet,2026-12-02 12:40,2026-12-02 12:53,2026-12-02 13:23,26000,10
M008,Kilat,Cilandak,2026-12-02 13:22,2026-12-02 13:26,2026-12-02 13:53,17100,9
M008,Laju,Cilandak,2026-12-02 14:34,2026-12-02 14:46,2026-12-02 14:52,9000,2
M008,Laju,Tebet,2026-12-02 15:21,2026-12-02 15:33,2026-12-02 15:54,18200,7
M008,Kilat,Tebet,2026-12-02 16:26,2026-12-02 16:36,2026-12-02 17:06,19000,10
