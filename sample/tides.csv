time,height_m
2026-02-28 22:07,0.30
2026-03-01 04:15,3.90
2026-03-01 10:23,0.30
2026-03-01 16:31,3.89
2026-03-01 22:40,0.32
2026-03-02 04:48,3.86
2026-03-02 10:56,0.36
2026-03-02 17:05,3.82
2026-03-02 23:13,0.41
2026-03-03 05:22,3.75
2026-03-03 11:30,0.49
2026-03-03 17:39,3.67
2026-03-03 23:48,0.57
2026-03-04 05:57,3.58
2026-03-04 12:06,0.68
2026-03-04 18:16,3.47
2026-03-05 00:26,0.79
2026-03-05 06:36,3.35
2026-03-05 12:47,0.92
2026-03-05 18:58,3.22
2026-03-06 01:10,1.05
2026-03-06 07:23,3.09
2026-03-06 13:36,1.18
2026-03-06 19:51,2.96
2026-03-07 02:08,1.30
2026-03-07 08:26,2.84
2026-03-07 14:46,1.41
2026-03-07 21:08,2.75
2026-03-08 03:33,1.48
