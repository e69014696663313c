# Made-up notes, about a child who goes from three naps to one.
2026-03-02 awake 4:30pm, asleep 5:10pm, woke 5:50pm, asleep 8:10pm
2026-03-03 awake 4:30pm, asleep 5:05pm, woke 5:35pm, asleep 7:50pm
2026-03-04 awake 4:30pm, asleep 5:15pm, woke 5:50pm, asleep 8:00pm
2026-03-05 awake 4:30pm, asleep 5:10pm, woke 5:45pm, asleep 8:00pm
2026-03-06 woke 6:30am, until 8:00am
2026-03-07 woke 1:30am, asleep 1:50am
2026-03-07 woke 6:25am, asleep 9:05am, woke 10:00am, asleep 1:15pm, woke 2:50pm, asleep 5:20pm, woke 6:00pm, asleep 8:00pm
2026-03-08 awake 4:45pm, asleep 5:15pm, woke 5:55pm, asleep 8:00pm  # out all day
2026-03-09 woke 6:15am, until 8:00am
2026-03-10 woke 6:25am, until 8:00am
2026-03-11 woke 6:30am, until 8:00am
2026-03-12 woke 4:55am, asleep 5:35am
2026-03-12 awake 4:30pm, asleep 5:15pm, woke 5:50pm, asleep 8:15pm
2026-03-13 awake 4:30pm, asleep 5:20pm, woke 5:50pm, asleep 8:10pm
2026-03-14 asleep 1:20pm, woke 3:10pm
2026-03-15 asleep 1:25pm, woke 2:15pm
2026-03-16 woke 6:35am, until 8:00am
2026-03-17 awake 4:30pm, asleep 5:25pm, woke 5:50pm, asleep 7:55pm
2026-03-18 woke 6:35am, until 8:00am
2026-03-19 awake 4:30pm, asleep 5:15pm, woke 5:40pm, asleep 7:55pm
2026-03-20 woke 6:40am, until 8:00am
2026-03-21 asleep 1:05pm, woke 2:10pm
2026-03-22 woke 6:40am, until 8:20am
2026-03-23 woke 12:10am, asleep 12:45am
2026-03-23 woke 6:30am, until 8:00am
2026-03-24 woke 6:25am, until 8:00am
2026-03-25 awake 4:30pm, asleep 7:25pm
2026-03-26 woke 6:15am, until 8:00am
2026-03-27 woke 6:35am, until 8:00am
2026-03-28 woke 6:30am, asleep 9:10am, woke 10:00am, asleep 1:15pm, woke 2:30pm, asleep 7:25pm
2026-03-29 asleep 1:40pm, woke 2:50pm
2026-03-30 woke 6:35am, until 8:00am
2026-03-31 awake 4:30pm, asleep 7:25pm
2026-04-01 woke 6:35am, until 8:00am
2026-04-02 woke 6:40am, until 8:00am
2026-04-03 woke 6:20am, until 8:00am
2026-04-04 asleep 1:35pm, woke 2:50pm
2026-04-05 woke 6:35am, asleep 9:40am, woke 10:40am, asleep 1:25pm, woke 2:35pm, asleep 7:30pm
2026-04-06 woke 6:35am, until 8:00am
2026-04-07 woke 2:20am, asleep 2:55am
2026-04-07 awake 4:30pm, asleep 7:30pm
2026-04-08 woke 6:25am, until 8:00am
2026-04-09 woke 6:45am, until 8:00am
2026-04-09 asleep 11:20am, woke 11:55am  # in the car, I think
2026-04-10 woke 6:35am, until 8:00am
2026-04-11 woke 6:25am, asleep 9:15am, woke 10:15am, asleep 1:25pm, woke 2:45pm, asleep 7:35pm
2026-04-12 asleep 1:30pm, woke 2:45pm
2026-04-13 awake 4:30pm, asleep 7:40pm
2026-04-14 awake 4:30pm, until 7:35pm
2026-04-19 awake 4:45pm, asleep 7:35pm  # out all day
2026-04-20 woke 6:20am, until 8:00am
2026-04-21 awake 4:30pm, asleep 7:45pm
2026-04-22 woke 6:20am, until 8:00am
2026-04-23 woke 3:35am, asleep 3:50am
2026-04-23 woke 6:25am, until 8:00am
2026-04-24 woke 7:00am, until 8:00am
2026-04-25 woke 1:35am, asleep 2:00am
2026-04-26 woke 6:40am, asleep 9:45am, woke 10:40am, asleep 1:35pm, woke 2:55pm, asleep 7:40pm
2026-04-27 woke 6:30am, until 8:00am
2026-04-28 woke 12:45am, asleep 1:10am
2026-04-28 awake 4:30pm, asleep 8:05pm
2026-04-29 woke 6:35am, until 8:00am
2026-04-30 woke 6:25am, until 8:00am
2026-05-01 woke 1:25am, asleep 2:00am  # teething
2026-05-01 woke 6:15am, until 8:00am
2026-05-02 woke 2:40am, asleep 3:10am  # teething
2026-05-02 awake 4:45pm, asleep 7:50pm  # out all day
2026-05-03 woke 6:30am, asleep 9:45am, woke 10:35am, asleep 1:40pm, woke 3:00pm, asleep 8:00pm
2026-05-04 woke 12:10am, asleep 12:35am  # teething
2026-05-04 woke 6:30am, until 8:00am
2026-05-05 awake 4:30pm, asleep 8:00pm
2026-05-06 awake 4:30pm, asleep 8:20pm
2026-05-07 awake 4:30pm, asleep 8:00pm
2026-05-08 woke 6:30am, until 8:00am
2026-05-09 asleep 1:50pm, woke 3:20pm
2026-05-10 woke 6:55am, asleep 9:50am, woke 10:50am, asleep 2:05pm, woke 3:10pm, asleep 8:10pm
2026-05-11 woke 3:45am, asleep 4:05am
2026-05-11 awake 4:30pm, asleep 7:00pm
2026-05-12 awake 4:30pm, asleep 7:50pm
2026-05-13 woke 6:40am, until 8:00am
2026-05-14 awake 4:30pm, asleep 7:50pm
2026-05-15 awake 4:30pm, asleep 7:05pm
2026-05-16 asleep 2:10pm, woke 3:40pm
2026-05-17 awake 4:45pm, asleep 7:15pm  # out all day
2026-05-18 woke 6:40am, until 8:00am
2026-05-19 woke 2:10am, asleep 2:50am
2026-05-19 woke 6:30am, until 8:00am
2026-05-20 woke 6:50am, until 8:00am
2026-05-21 awake 4:30pm, asleep 6:50pm
2026-05-22 awake 4:30pm, asleep 7:10pm
2026-05-23 woke 6:20am, asleep 12:00pm, woke 2:00pm, asleep 7:30pm
2026-05-24 woke 6:25am, until 8:05am
2026-05-25 awake 4:30pm, asleep 7:25pm
2026-05-26 awake 4:30pm, asleep 6:50pm
2026-05-27 awake 4:30pm, asleep 7:00pm
2026-05-28 woke 6:30am, until 8:00am
2026-05-29 woke 1:40am, asleep 2:05am
2026-05-29 woke 6:55am, until 8:00am
2026-05-30 asleep 12:00pm, woke 1:50pm
2026-05-31 awake 4:45pm, asleep 7:10pm  # out all day
2026-06-01 awake 4:30pm, asleep 7:20pm
2026-06-02 woke 7:10am, until 8:00am
2026-06-03 woke 1:15am, asleep 1:35am
2026-06-03 woke 6:40am, until 8:00am
2026-06-04 woke 6:45am, until 8:00am
2026-06-05 woke 6:40am, until 8:00am
2026-06-08 woke 6:30am, until 8:00am
2026-06-09 awake 4:30pm, asleep 7:40pm
2026-06-10 awake 4:30pm, asleep 7:40pm
2026-06-11 woke 6:45am, until 8:00am
2026-06-12 woke 6:35am, until 8:00am
2026-06-13 woke 1:35am, asleep 2:25am
2026-06-14 woke 7:05am, asleep 12:30pm, woke 2:45pm, asleep 7:30pm
2026-06-15 awake 4:30pm, asleep 7:20pm
2026-06-16 awake 4:30pm, asleep 7:45pm
2026-06-17 awake 4:30pm, asleep 7:35pm
2026-06-18 awake 4:30pm, asleep 7:35pm
2026-06-19 woke 6:40am, until 8:00am
2026-06-20 woke 6:35am, until 8:15am
2026-06-21 woke 6:35am, until 8:15am
