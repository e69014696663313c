# Made-up notes, about a child who goes from three naps to one.
2026-03-02 awake 06:10, until 08:00
2026-03-02 woke 23:35, asleep 00:00
2026-03-03 woke 06:15, until 08:00
2026-03-04 woke 06:10, until 08:00
2026-03-05 woke 06:00, until 08:00
2026-03-06 awake 16:30, asleep 17:15, woke 17:45, asleep 20:10
2026-03-07 asleep 12:55, woke 14:45
2026-03-08 woke 06:15, until 07:55
2026-03-09 awake 16:30, asleep 17:15, woke 17:40, asleep 19:50
2026-03-10 awake 16:30, asleep 17:20, woke 17:55, asleep 19:55
2026-03-11 awake 16:30, asleep 17:10, woke 17:40, asleep 19:50
2026-03-12 woke 06:30, until 08:00
2026-03-13 woke 06:35, until 08:00
2026-03-14 woke 06:20, asleep 09:05, woke 10:05, asleep 13:25, woke 15:05, asleep 17:15, woke 17:45, asleep 19:50
2026-03-15 woke 01:35, asleep 02:05
2026-03-15 woke 06:35, asleep 09:15, woke 10:20, asleep 13:10, woke 14:25, asleep 17:20, woke 18:00, asleep 20:05
2026-03-16 awake 16:30, asleep 17:25, woke 17:55, asleep 20:05
2026-03-17 woke 06:25, until 08:00
2026-03-18 awake 16:30, asleep 17:15, woke 17:50, asleep 19:55
2026-03-19 woke 06:25, until 08:00
2026-03-20 awake 16:30, asleep 17:25, woke 17:55, asleep 20:10
2026-03-21 woke 06:20, asleep 09:10, woke 10:15, asleep 13:05, woke 14:20, asleep 17:15, woke 17:40, asleep 20:10
2026-03-22 awake 16:45, asleep 17:20, woke 17:50, asleep 20:05  # out all day
2026-03-23 awake 16:30, asleep 19:20
2026-03-24 awake 16:30, asleep 19:15
2026-03-25 woke 06:50, until 08:00
2026-03-26 awake 16:30, asleep 19:30
2026-03-27 awake 16:30, asleep 19:05
2026-03-29 woke 06:20, asleep 09:15, woke 10:25, asleep 13:35, woke 14:55, asleep 19:35
2026-03-30 awake 16:30, asleep 19:30
2026-03-31 woke 06:15, until 08:00
2026-04-01 awake 16:30, asleep 19:35
2026-04-02 awake 16:30, asleep 19:25
2026-04-03 awake 16:30, asleep 19:25
2026-04-04 woke 06:35, asleep 09:20, woke 10:40, asleep 13:30, woke 14:55, asleep 19:35
2026-04-05 asleep 13:10, woke 15:05
2026-04-06 awake 16:30, asleep 19:20
2026-04-07 woke 06:25, until 08:00
2026-04-08 awake 16:30, asleep 19:35
2026-04-09 awake 16:30, asleep 19:40
2026-04-10 awake 16:30, asleep 19:20
2026-04-11 asleep 13:20, woke 14:55
2026-04-12 woke 06:35, asleep 09:50, woke 10:45, asleep 13:25, woke 14:40, asleep 19:25
2026-04-13 woke 06:25, until 08:00
2026-04-14 woke 06:30, until 08:00
2026-04-19 awake 07:40, until 08:20
2026-04-20 awake 16:30, asleep 19:40
2026-04-21 woke 06:30, until 08:00
2026-04-22 woke 00:40, asleep 01:15
2026-04-22 awake 16:30, asleep 19:40
2026-04-23 awake 16:30, asleep 17:15, woke 17:40, asleep 19:40
2026-04-24 awake 16:30, asleep 19:50
2026-04-25 woke 06:50, asleep 09:45, woke 10:30, asleep 13:45, woke 14:55, asleep 19:55
2026-04-26 asleep 13:45, woke 15:10
2026-04-27 awake 16:30, asleep 19:40
2026-04-28 woke 06:30, until 08:00
2026-04-29 woke 00:50, asleep 01:45  # teething
2026-04-29 awake 16:30, asleep 20:00
2026-04-30 awake 16:30, asleep 19:50
2026-05-01 awake 16:30, asleep 19:50
2026-05-02 woke 06:35, until 08:15
2026-05-03 woke 02:25, asleep 02:50  # teething
2026-05-03 asleep 13:50, woke 14:55
2026-05-04 awake 16:30, asleep 19:40
2026-05-05 woke 06:25, until 08:00
2026-05-06 woke 06:30, until 08:00
2026-05-07 woke 00:50, asleep 01:05
2026-05-07 woke 06:35, until 08:00
2026-05-08 awake 16:30, asleep 20:10
2026-05-09 woke 06:10, asleep 10:05, woke 10:55, asleep 14:00, woke 15:25, asleep 19:50
2026-05-11 woke 06:50, until 08:00
2026-05-12 woke 06:40, until 08:00
2026-05-13 woke 02:35, asleep 03:25
2026-05-13 awake 16:30, asleep 19:55
2026-05-14 woke 06:55, until 08:00
2026-05-15 woke 06:35, until 08:00
2026-05-16 woke 06:25, asleep 09:55, woke 10:30, asleep 14:20, woke 15:35, asleep 20:10
2026-05-17 woke 06:30, until 08:10
2026-05-18 woke 00:15, asleep 00:50
2026-05-18 awake 16:30, asleep 19:10
2026-05-19 awake 16:30, asleep 18:55
2026-05-20 awake 16:30, asleep 19:05
2026-05-21 woke 06:45, until 08:00
2026-05-22 woke 06:30, until 08:00
2026-05-23 woke 02:45, asleep 03:20
2026-05-23 asleep 12:05, woke 14:00
2026-05-24 awake 16:45, asleep 19:10  # out all day
2026-05-25 woke 06:30, until 08:00
2026-05-26 woke 06:25, until 08:00
2026-05-27 woke 06:50, until 08:00
2026-05-28 woke 01:25, asleep 01:55
2026-05-28 awake 16:30, asleep 19:20
2026-05-29 awake 16:30, asleep 19:15
2026-05-30 woke 06:50, asleep 11:55, woke 13:55, asleep 19:20
2026-05-31 woke 01:35, asleep 01:50
2026-05-31 woke 06:35, until 08:15
2026-05-31 asleep 15:30, woke 16:05  # in the car, I think
2026-06-01 woke 06:25, until 08:00
2026-06-02 awake 16:30, asleep 19:00
2026-06-03 awake 16:30, asleep 19:20
2026-06-04 awake 16:30, asleep 19:25
2026-06-05 awake 16:30, asleep 19:15
2026-06-06 woke 06:30, asleep 12:25, woke 14:25, asleep 19:40
2026-06-07 woke 06:55, asleep 12:25, woke 14:30, asleep 17:15, woke 17:40, asleep 19:10
2026-06-08 awake 16:30, asleep 19:20
2026-06-09 woke 06:40, until 08:00
2026-06-10 woke 06:30, until 08:00
2026-06-11 awake 16:30, asleep 19:35
2026-06-12 awake 16:30, asleep 19:25
2026-06-13 woke 06:40, asleep 12:35, woke 14:40, asleep 19:25
2026-06-15 woke 06:20, until 08:00
2026-06-16 woke 06:35, until 08:00
2026-06-17 woke 06:30, until 08:00
2026-06-18 woke 02:10, asleep 02:40
2026-06-18 woke 06:30, until 08:00
2026-06-19 woke 01:00, asleep 01:15
2026-06-19 awake 16:30, asleep 19:35
2026-06-20 awake 16:45, asleep 19:40  # out all day
2026-06-21 awake 16:45, asleep 19:35, woke 06:45  # out all day
