# Notes

## Open questions
- **Is a child awake between two notes?** Only within one line, which stands for an unbroken stretch with the child. Otherwise a nap that nobody wrote down would look like a nap that was dropped.
- **How many days are "several"?** Seven, so that a nap which is only taken at weekends isn't called dropped every Friday. `--drop-after` changes it.
- **Should clock changes be allowed for?** The notes name no time zone, so times are taken as the wall clock showed them. The total for a night on which the clocks change is an hour out.

## Rules that must always hold
1. A minute that several of us report asleep counts once, and no sleep that we agree on is lost.
2. Time that nobody recorded, or that our notes disagree about, is unknown. It's never shown as asleep or awake.
3. A nap is called dropped only after several well-recorded days without it. Forgetting to write it down never drops it.
4. The rows start at an hour that cuts through as few sleeps as any other.
5. Every nap is on exactly one track, and no track has two naps on one day.
6. The order of the files and of their lines, and notes that are given twice, make no difference.
7. A line that can't be understood is pointed out. It's never skipped or guessed at.
