# Notes

## Open questions
- **Which rule wins when a move and an unreadable folder can't be told apart?** If the contents of an unreadable folder show up elsewhere, they were either moved or copied. They're taken as copied, since that makes the disk look fuller and not emptier.

## Rules that must always hold
1. The changes that I'm shown, with the remainder, add up to the exact change in bytes.
2. A folder that I move within one disk never counts as growth.
3. A folder that couldn't be read never counts as freed space.
4. The saved state is never larger than its limit.
5. I'm never told that a disk will last if its forecast peaks reach capacity while I'm away.
6. A bad listing, a crash or two runs at once never cost me the nights that I've recorded.
