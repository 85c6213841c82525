time,temperature_c
2026-03-01 00:00,28.5
2026-03-01 00:30,28.5
2026-03-01 01:00,28.5
2026-03-01 01:30,28.5
2026-03-01 02:00,28.5
2026-03-01 02:30,28.5
2026-03-01 03:00,28.5
2026-03-01 03:30,28.5
2026-03-01 04:00,28.5
2026-03-01 04:30,28.5
2026-03-01 05:00,28.5
2026-03-01 05:30,28.5
2026-03-01 06:00,28.5
2026-03-01 06:30,28.5
2026-03-01 07:00,28.6
2026-03-01 07:30,28.7
2026-03-01 08:00,28.9
2026-03-01 08:30,29.0
2026-03-01 09:00,29.2
2026-03-01 09:30,29.5
2026-03-01 10:00,29.7
2026-03-01 10:30,29.9
2026-03-01 11:00,30.1
2026-03-01 11:30,30.1
2026-03-01 12:00,30.1
2026-03-01 12:30,30.0
2026-03-01 13:00,29.8
2026-03-01 13:30,29.7
2026-03-01 14:00,29.6
2026-03-01 14:30,29.4
2026-03-01 15:00,29.3
2026-03-01 15:30,29.2
2026-03-01 16:00,29.1
2026-03-01 16:30,29.0
2026-03-01 17:00,28.9
2026-03-01 17:30,28.8
2026-03-01 18:00,28.7
2026-03-01 18:30,28.6
2026-03-01 19:00,28.5
2026-03-01 19:30,28.5
2026-03-01 20:00,28.5
2026-03-01 20:30,28.5
2026-03-01 21:00,28.5
2026-03-01 21:30,28.5
2026-03-01 22:00,28.5
2026-03-01 22:30,28.5
2026-03-01 23:00,28.5
2026-03-01 23:30,28.5
2026-03-02 00:00,28.5
2026-03-02 00:30,28.5
2026-03-02 01:00,28.5
2026-03-02 01:30,28.5
2026-03-02 02:00,28.5
2026-03-02 02:30,28.5
2026-03-02 03:00,28.5
2026-03-02 03:30,28.5
2026-03-02 04:00,28.5
2026-03-02 04:30,28.5
2026-03-02 05:00,28.5
2026-03-02 05:30,28.5
2026-03-02 06:00,28.5
2026-03-02 06:30,28.5
2026-03-02 07:00,28.6
2026-03-02 07:30,28.7
2026-03-02 08:00,28.8
2026-03-02 08:30,29.0
2026-03-02 09:00,29.1
2026-03-02 09:30,29.3
2026-03-02 10:00,29.6
2026-03-02 10:30,29.8
2026-03-02 11:00,30.0
2026-03-02 11:30,30.1
2026-03-02 12:00,30.2
2026-03-02 12:30,30.1
2026-03-02 13:00,30.0
2026-03-02 13:30,29.8
2026-03-02 14:00,29.7
2026-03-02 14:30,29.5
2026-03-02 15:00,29.4
2026-03-02 15:30,29.3
2026-03-02 16:00,29.1
2026-03-02 16:30,29.0
2026-03-02 17:00,28.9
2026-03-02 17:30,28.8
2026-03-02 18:00,28.7
2026-03-02 18:30,28.6
2026-03-02 19:00,28.5
2026-03-02 19:30,28.5
2026-03-02 20:00,28.5
2026-03-02 20:30,28.5
2026-03-02 21:00,28.5
2026-03-02 21:30,28.5
2026-03-02 22:00,28.5
2026-03-02 22:30,28.5
2026-03-02 23:00,28.5
2026-03-02 23:30,28.5
2026-03-03 00:00,28.5
2026-03-03 00:30,28.5
2026-03-03 01:00,28.5
2026-03-03 01:30,28.5
2026-03-03 02:00,28.5
2026-03-03 02:30,28.5
2026-03-03 03:00,28.5
2026-03-03 03:30,28.5
2026-03-03 04:00,28.5
2026-03-03 04:30,28.5
2026-03-03 05:00,28.5
2026-03-03 05:30,28.5
2026-03-03 06:00,28.5
2026-03-03 06:30,28.5
2026-03-03 07:00,28.6
2026-03-03 07:30,28.7
2026-03-03 08:00,28.8
2026-03-03 08:30,28.9
2026-03-03 09:00,29.1
2026-03-03 09:30,29.2
2026-03-03 10:00,29.4
2026-03-03 10:30,29.6
2026-03-03 11:00,29.8
2026-03-03 11:30,30.0
2026-03-03 12:00,30.1
2026-03-03 12:30,30.1
2026-03-03 13:00,30.0
2026-03-03 13:30,29.9
2026-03-03 14:00,29.8
2026-03-03 14:30,29.6
2026-03-03 15:00,29.4
2026-03-03 15:30,29.3
2026-03-03 16:00,29.2
2026-03-03 16:30,29.1
2026-03-03 17:00,28.9
2026-03-03 17:30,28.8
2026-03-03 18:00,28.7
2026-03-03 18:30,28.6
2026-03-03 19:00,28.5
2026-03-03 19:30,28.5
2026-03-03 20:00,28.5
2026-03-03 20:30,28.5
2026-03-03 21:00,28.5
2026-03-03 21:30,28.5
2026-03-03 22:00,28.5
2026-03-03 22:30,28.5
2026-03-03 23:00,28.5
2026-03-03 23:30,28.5
2026-03-04 00:00,28.5
2026-03-04 00:30,28.5
2026-03-04 01:00,28.5
2026-03-04 01:30,28.5
2026-03-04 02:00,28.5
2026-03-04 02:30,28.5
2026-03-04 03:00,28.5
2026-03-04 03:30,28.5
2026-03-04 04:00,28.5
2026-03-04 04:30,28.5
2026-03-04 05:00,28.5
2026-03-04 05:30,28.5
2026-03-04 06:00,28.5
2026-03-04 06:30,28.5
2026-03-04 07:00,28.6
2026-03-04 07:30,28.7
2026-03-04 08:00,28.8
2026-03-04 08:30,28.9
2026-03-04 09:00,29.0
2026-03-04 09:30,29.2
2026-03-04 10:00,29.3
2026-03-04 10:30,29.5
2026-03-04 11:00,29.6
2026-03-04 11:30,29.8
2026-03-04 12:00,29.9
2026-03-04 12:30,30.0
2026-03-04 13:00,30.0
2026-03-04 13:30,29.9
2026-03-04 14:00,29.8
2026-03-04 14:30,29.7
2026-03-04 15:00,29.5
2026-03-04 15:30,29.4
2026-03-04 16:00,29.2
2026-03-04 16:30,29.1
2026-03-04 17:00,28.9
2026-03-04 17:30,28.8
2026-03-04 18:00,28.7
2026-03-04 18:30,28.6
2026-03-04 19:00,28.6
2026-03-04 19:30,28.5
2026-03-04 20:00,28.5
2026-03-04 20:30,28.5
2026-03-04 21:00,28.5
2026-03-04 21:30,28.5
2026-03-04 22:00,28.5
2026-03-04 22:30,28.5
2026-03-04 23:00,28.5
2026-03-04 23:30,28.5
