# Notes

## Open questions
A listing has only names and sizes, so some events look alike. Is each of these the reading that you want?
- **The contents of an unreadable folder show up elsewhere.** Rules 2 and 3 conflict here. They're taken as copied and not moved, since that makes the disk look fuller.
- **A folder is moved into one that was already unreadable,** or is moved, renamed and made unreadable all on one night. It's taken as deleted. Otherwise nothing could be deleted on a disk that has a lost+found.
- **A folder is moved, and most of its files are replaced on the same night.** It's taken as one folder deleted and another written. So are single files that go into another folder. The disk's total doesn't grow.
- **Some folders are too small to remember one by one** (under a millionth of the bytes in use, beyond the largest 5,000, or more under a tight limit). Only their sum under each larger folder is known. What one sum loses and another gains is taken as a move, and what a sum loses as part of it becomes unreadable is taken to be still there. Growth in the same sum on that very night can mask either.

## Rules that must always hold
1. The changes that I'm shown, with the remainder, add up to the exact change in bytes.
2. A folder that I move within one disk never counts as growth.
3. A folder that couldn't be read never counts as freed space.
4. The saved state is never larger than its limit.
5. I'm never told that a disk will last if its forecast peaks reach capacity while I'm away.
6. A bad listing, a crash or two runs at once never cost me the nights that I've recorded.

## Other rules
- A second listing on one day brings that night up to date. An earlier day, a future day and an empty listing are refused.
- A disk holds at most 8 PiB, and a forecast looks at most ten years ahead.
- History covers 124 days, for up to 400 folders that hold 1% of the bytes in use or change by about 0.001% in a night.
- To fit the limit, small folders go first, then folders' histories, and last the oldest nights, down to 15 days. If that's not enough, the night is refused.
- A damaged state is reported and never overwritten.
- A cycle may repeat every 2 to 42 days, or on a day of the month. A folder that has been cleared three times at no regular interval is assumed to peak on any day, and to go on being cleared.
- If a cleanup is overdue, its folder is assumed to go on filling.
- Three jumps of a like size count as growth, and are charged to the folder that holds them all.
- Faster growth is believed after three nights, and slower growth after seven. A shrinking folder is assumed to go on until it's empty.
- Growth is charged to the folder where the bytes first appeared. A folder with a pattern of its own takes its history along when it moves.
- An unreadable folder is assumed to keep to its pattern.
- A forecast that looks good is "may or may not last" if the latest night is over three days old, or a folder that held bytes can't be read. A folder that has never been read is only mentioned.
