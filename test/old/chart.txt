Nap A: usually 12:30-14:00. Still taken.
Bedtime: usually 19:30.
Each day starts at 07:00.

day         asleep  unknown
2026-03-02   12h30     2h00
2026-03-03   12h30     2h00
2026-03-04   12h30     2h00
