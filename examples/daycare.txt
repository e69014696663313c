# Made-up notes, about a child who goes from three naps to one.
2026-03-02 awake 08:00, asleep 09:05, woke 10:25, asleep 12:50, woke 14:00, until 16:30
2026-03-04 awake 08:00, asleep 08:50, woke 10:00, asleep 13:10, woke 14:35, until 16:30
2026-03-05 awake 08:00, asleep 08:55, woke 10:10, asleep 13:00, woke 14:30, until 16:30
2026-03-06 awake 08:00, asleep 09:05, woke 10:10, asleep 12:50, woke 14:20, until 16:30
2026-03-10 awake 08:00, asleep 09:05, woke 10:05, asleep 13:15, woke 14:50, until 16:30
2026-03-11 awake 08:00, asleep 09:20, woke 10:25, asleep 13:00, woke 14:15, until 16:30
2026-03-12 awake 08:00, asleep 09:20, woke 10:30, asleep 13:25, woke 14:45, until 16:30
2026-03-13 awake 08:00, asleep 09:00, woke 10:05, asleep 13:30, woke 14:55, until 16:30
2026-03-16 awake 08:00, asleep 08:55, woke 09:50, asleep 13:00, woke 14:15, until 16:30
2026-03-17 awake 08:00, asleep 09:00, woke 09:50, asleep 13:20, woke 14:55, until 16:30
2026-03-18 awake 08:00, asleep 09:10, woke 10:20, asleep 13:10, woke 14:30, until 16:30
2026-03-19 awake 08:00, asleep 09:10, woke 10:00, asleep 13:20, woke 15:00, until 16:30
2026-03-20 awake 08:00, asleep 09:00, woke 10:15, asleep 13:10, woke 14:40, until 16:30
2026-03-24 awake 08:00, asleep 09:10, woke 10:05, asleep 13:20, woke 14:50, until 16:30
2026-03-25 awake 08:00, asleep 09:30, woke 10:35, asleep 12:55, woke 14:20, until 16:30
2026-03-26 awake 08:00, asleep 09:35, woke 10:45, asleep 13:10, woke 14:45, until 16:30
2026-03-27 awake 08:00, asleep 09:10, woke 10:25, asleep 13:25, woke 14:35, until 16:30
2026-03-30 awake 08:00, asleep 09:10, woke 10:00, asleep 13:25, woke 15:00, until 16:30
2026-03-31 awake 08:00, asleep 09:40, woke 10:55, asleep 13:15, woke 14:30, until 16:30
2026-04-01 awake 08:00, asleep 09:25, woke 10:25, asleep 13:40, woke 15:00, until 16:30
2026-04-02 awake 08:00, asleep 09:15, woke 10:10, asleep 13:10, woke 14:35, until 16:30
2026-04-03 awake 08:00, asleep 09:25, woke 10:25, asleep 13:40, woke 15:00, until 16:30
2026-04-06 awake 08:00, asleep 09:15, woke 10:30, asleep 13:35, woke 14:40, until 16:30
2026-04-07 awake 08:00, asleep 09:40, woke 10:35, asleep 13:30, woke 14:50, until 16:30
2026-04-08 awake 08:00, asleep 09:35, woke 10:25, asleep 13:45, woke 15:10, until 16:30
2026-04-09 awake 08:00, asleep 09:25, woke 10:35, asleep 13:45, woke 15:05, until 16:30
2026-04-10 awake 08:00, asleep 09:25, woke 10:30, asleep 13:25, woke 14:50, until 16:30
2026-04-14 awake 08:00, asleep 09:40, woke 10:30, asleep 13:35, woke 14:35, until 16:30
2026-04-20 awake 08:00, asleep 09:40, woke 10:40, asleep 13:45, woke 14:40, until 16:30
2026-04-21 awake 08:00, asleep 09:35, woke 10:25, asleep 13:35, woke 14:55, until 16:30
2026-04-22 awake 08:00, asleep 09:30, woke 10:15, asleep 14:00, woke 15:20, until 16:30
2026-04-23 awake 08:00, asleep 09:35, woke 10:25, asleep 14:05, woke 15:10, until 16:30
2026-04-24 awake 08:00, asleep 09:35, woke 10:30, asleep 13:45, woke 15:15, until 16:30
2026-04-28 awake 08:00, asleep 09:35, woke 10:30, asleep 13:50, woke 15:10, until 16:30
2026-04-29 awake 08:00, asleep 09:55, woke 10:40, asleep 14:15, woke 15:30, until 16:30
2026-04-30 awake 08:00, asleep 09:45, woke 10:50, asleep 13:50, woke 15:05, until 16:30
2026-05-01 awake 08:00, asleep 09:40, woke 10:15, asleep 13:50, woke 15:05, until 16:30
2026-05-04 awake 08:00, asleep 09:30, woke 10:05, asleep 14:10, woke 15:20, until 16:30
2026-05-05 awake 08:00, asleep 09:40, woke 10:25, asleep 13:40, woke 14:50, until 16:30
2026-05-06 awake 08:00, asleep 09:55, woke 10:45, asleep 14:10, woke 15:25, until 16:30
2026-05-07 awake 08:00, asleep 09:50, woke 10:25, asleep 13:50, woke 15:10, until 16:30
2026-05-08 awake 08:00, asleep 09:40, woke 10:30, asleep 14:10, woke 15:35, until 16:30
2026-05-11 awake 08:00, asleep 12:10, woke 14:20, until 16:30
2026-05-13 awake 08:00, asleep 09:45, woke 10:25, asleep 14:15, woke 15:55, until 16:30
2026-05-15 awake 08:00, asleep 11:55, woke 14:05, until 16:30
2026-05-18 awake 08:00, asleep 12:05, woke 14:00, until 16:30
2026-05-19 awake 08:00, asleep 11:55, woke 13:50, until 16:30
2026-05-20 awake 08:00, asleep 12:10, woke 14:15, until 16:30
2026-05-21 awake 08:00, asleep 11:55, woke 14:05, until 16:30
2026-05-22 awake 08:00, asleep 12:05, woke 14:35, until 16:30
2026-05-25 awake 08:00, asleep 12:35, woke 14:45, until 16:30
2026-05-26 awake 08:00, asleep 12:15, woke 14:30, until 16:30
2026-05-27 awake 08:00, asleep 12:05, woke 14:00, until 16:30
2026-05-28 awake 08:00, asleep 12:20, woke 14:35, until 16:30
2026-05-29 awake 08:00, asleep 12:10, woke 14:10, until 16:30
2026-06-01 awake 08:00, asleep 12:15, woke 14:45, until 16:30
2026-06-02 awake 08:00, asleep 11:50, woke 13:55, until 16:30
2026-06-03 awake 08:00, asleep 12:20, woke 14:25, until 16:30
2026-06-04 awake 08:00, asleep 12:20, woke 14:20, until 16:30
2026-06-05 awake 08:00, asleep 12:20, woke 14:40, until 16:30
2026-06-08 awake 08:00, asleep 12:45, woke 15:00, until 16:30
2026-06-09 awake 08:00, asleep 12:15, woke 14:35, until 16:30
2026-06-10 awake 08:00, asleep 12:25, woke 14:30, until 16:30
2026-06-11 awake 08:00, asleep 12:35, woke 14:55, until 16:30
2026-06-12 awake 08:00, asleep 12:25, woke 14:30, until 16:30
2026-06-15 awake 08:00, asleep 12:30, woke 14:35, until 16:30
2026-06-16 awake 08:00, asleep 12:20, woke 14:30, until 16:30
2026-06-17 awake 08:00, asleep 12:25, woke 14:50, until 16:30
2026-06-18 awake 08:00, asleep 12:35, woke 14:35, until 16:30
2026-06-19 awake 08:00, asleep 12:20, woke 14:40, until 16:30
