# Notes

README.md explains "remembered", "history" and "tight".

## Rules that must always hold
1. The changes that I'm shown, with the remainder, add up to the exact change in bytes. With `--in`, that's the difference between the folder's sizes on the two nights.
2. A folder that I move within one disk never counts as growth.
3. A folder that couldn't be read never counts as freed space, even if I tell `plan` to delete it.
4. The saved state is never larger than its limit.
5. A bad listing, a crash or two runs at once never cost me the nights that I've recorded. Nor does a new version: a state that's already saved still opens, with all of its nights. A damaged one is reported and never overwritten.
6. I'm never told that a disk will last if any of these is so:
   - Its forecast peaks reach capacity while I'm away.
   - It would only last if a folder that's reported as cleared at irregular times were cleared again.
   - The free room that I give keeps falling, at a steady pace that uses it up before I'm back. The exception is a known cycle, whose room has come back twice, and would outlast its longest fall so far. `plan` first allows for the bytes that my steps free and the growth that they stop.
7. Room that's lost or gained outside the listing never makes the forecast more hopeful than it is for the same listings with only the latest `--free`.
8. Any one line of `plan`'s advice is enough. With it done, the forecast stays under capacity, with my spare room left, until I'm back, even if no irregular cleanup happens.
9. With no steps, `plan` gives `report`'s verdict. It never changes the saved state.

A listing has only names and sizes, so some events look alike. Rules 2 and 3 are read as README.md's limits say, and in these ways too:
- **The contents of an unreadable folder show up elsewhere.** Rules 2 and 3 conflict here. They're taken as copied and not moved, since that makes the disk look fuller.
- **A folder vanishes on the night that another turns unreadable.** It counts as vanished if none of its files is left. One elsewhere with the same file names and fewer bytes doesn't count as what's left if it has under half as many, or is small enough to have been there unremembered.
- **A folder is moved, renamed and made unreadable all on one night.** It's taken as deleted, as is one that's moved into a folder that was already unreadable. Otherwise nothing could be deleted on a disk that has a lost+found. The first gives the same listings as a move into an unreadable folder that nothing shows to have been there before, and the second as a move from one unreadable folder to another.
- **A folder is moved, and most of its files are replaced or deleted on the same night.** It's taken as one folder deleted and another written. So are single files that go into another folder, and a folder that's merged into one that's there already. The disk's total doesn't grow, unless a folder turns unreadable that night.
- **A folder is moved, and its place is taken by exactly another folder that has left its own.** It has moved, even if that one has all its file names and no fewer bytes.
- **A sum of unremembered folders loses bytes as part of it becomes unreadable.** They're taken to be still there. Growth in such sums on the same night can mask that, or a move between sums, by as much as it adds, and can make the unreadable folder look new.

## Other rules

### Recording and saving
- A second listing on one day brings that night up to date, and keeps its `--free` unless it gives another. A future day and an empty listing are refused. Whatever any other listing lacks counts as deleted, however much that is.
- A disk holds at most 8 PiB, its history covers 124 days, and a forecast looks at most ten years ahead.
- Folders beyond the largest 5,000 aren't remembered. Growth in unremembered folders is traced to the 2,000 largest folders that hold them, and otherwise to the nearest with a history, or to `(elsewhere)`.
- What's written and moved is counted each night for every folder with a history, and for the 400 others into or out of which the most was moved.
- To fit the limit, those counts go first, beginning with the ones that have no moves. Next goes the record of when each history began, then the tracing of growth, small folders, folders' histories, and last the oldest nights, down to 15 days. If that's not enough, the night is refused.
- The last four readings of `--free` are kept however old they are. About 10 bytes a night and 100 a disk are set aside for `--free`, whether it's given or not, so that giving it costs no detail.

### Growth, cycles and jumps
- A cycle may repeat every 2 to 42 days, or monthly. A day of the month is only counted back from its end if it's among the last seven. One monthly round in four may go wrong. While the nights fit several such rhythms, the forecast takes the highest on each day.
- A folder that has been cleared three times at no regular interval is assumed to peak on any day, and the peak and the day that are reported assume that it goes on being cleared. Its "other nights" are all on which it didn't shrink, one-time jumps included. Idle nights at the start of the history are left out if it was never idle for so long again.
- If a cleanup is overdue, its folder is assumed to go on filling as it used to, and a cycle's peaks are still expected until it has missed three rounds. The date after "not cleared since" is that of the last drop, expected or not, that freed a third of a usual cleanup or half of what had built up.
- A job that began or grew lately is judged from its first round, if it keeps a rhythm and stands out from its folder's noise.
- Emptying a folder in the middle of its cycle doesn't lower its later peaks. Until its next cleanup, a deletion there only counts beyond what the cycle was holding, and the day that's given may be up to a round early.
- A one-time change in a folder that has no pattern doesn't affect which other folders are found to have one.
- Three jumps up count as growth if they're of a like size, and are charged to the folder that holds them all. Deletions that keep no rhythm stay one-time however many there are, unless the folder refills between them. If it was never cleared before, that takes a week to be believed.
- Faster growth is believed after three nights, even uneven ones if each gained over three times what any ordinary night has. Slower growth is believed after seven, and is averaged in until then.
- A folder that shrinks on most nights, to a rhythm or for seven nights running is assumed to go on until it's empty.

### Which folder is charged
- Growth is charged to the folder where the bytes first appeared. A folder with a pattern of its own takes its history along when it moves.
- If its growth then goes on at the old path and not the new, by a third of a usual gain, the old path gets that history back. From then on the history stays put whenever the folder goes to such a place again, which means into the same folder, apart from any digits. A folder that's unreadable, or that joined or replaced others, keeps what it took.
- An archive that loses bytes is judged together with an inbox that fed it on two nights or more, under the inbox's name. The moves have to come to a tenth of what the inbox gained or the archive lost, and what's written in the archive itself to no more than a tenth of them. Otherwise the inbox counts as growing, and the archive as shrinking only until it's empty.

### Unreadable folders and lost room
- An unreadable folder is assumed to keep to its pattern. Its growth counts from the night that it was last read, or from a later `--free` if no `--capacity` has been given since. So a cycle that should be at its trough on the night of that `--free` has its whole rise still to come. One with no rhythm is never taken to have peaked already.
- If `--free` was last given while a folder was unreadable, what it had gained by then comes off that room a second time once it's listed. The day is early until `--free` is given again.
- Lost room is the fall in free room between two nights with `--free`, less the listing's growth and what unreadable folders are assumed to have gained. If such a folder is read again, the nights in between count as nights without `--free`. So do nights that were saved before the program kept the free room. After a new `--capacity`, it's still counted from the last night with `--free`, until those nights leave the history.
- Room that's gained outside the listing is left out of the forecast. If the free room also rises and falls in a cycle, the cycle's peaks still count.
- When growth passes from outside the listing into it, as when a folder is read for the first time, the lost room takes seven nights to be believed slower.

### Doubts
- A forecast that looks good is "may or may not last" if the latest night is over three days old, or a folder that held bytes can't be read. A folder that has never been read is only mentioned.
- It's also "may or may not last" if the free room fell between each of its last four readings (or three, if that's all there are), and the slowest of those falls would use it up before I'm back. If two such falls have ended before and given back at least half of their room, that's a cycle, and the fall is only taken to last as long as the longest of those, unless it's already longer. None of this applies if `--free` has been left out for longer than the fall had lasted.
- Those doubts come before the one about irregular cleanups. If two such folders would add the same, it names the first by name.

### `plan`
- `plan` and `changes --in` know a folder that's remembered, has a history or couldn't be read, and any folder around one of those. `/` is the whole listing, though `--in /` needs a disk's name too. A folder's remembered bytes leave out small folders that are only known as part of a sum further up.
- It lists deletions and then pauses, each by name. It leaves out a step that's repeated, a pause within a folder that's paused or deleted, and a deletion within another. Deleting a folder that couldn't be read is listed as a deletion of 0 B.
- Pausing one day's folder of a camera stops nothing, and nor does pausing an archive whose cleanups are charged to the inbox that feeds it, since neither is charged with them.
- What a cycle was holding is how far it stood above its trough on the latest night. All the deletions within it count beyond that together, even if it's paused or is supposed never to be cleared again. `(elsewhere)` can be such a cycle, but a folder with a pattern of its own isn't part of the one around it. A folder that's shrinking only goes on to free what my deletions leave in it.
- In the doubt about falling free room, the growth that a step stops is what its folders gained between the same readings. The fall is only slowed by the least that they gained, and is faster if they were shrinking. In the doubt about irregular cleanups, a paused folder is supposed to go uncleared until today.
- The amount to free is rounded up in its last digit, but the pauses are chosen and ranked by exact bytes. A folder is only offered if it's expected to rise before I'm back, apart from any folders within it that have patterns of their own.

### `changes --in`
- It judges the folder as if it were a disk of its own, so a row's kind may differ from the whole disk's table. What isn't traced to a folder within it is charged to the folder itself. A history that a folder took along counts at its new path if it moved within the folder, and otherwise where it was written. On nights that have both kinds, it all counts where it was written.
- It answers for a folder that holds unremembered ones, since nearly every large folder does.
- Its notes are the moves and unreadable folders that are at, within or around the folder. Moving the files at the top of a disk doesn't concern any folder. A note is missing if over five moves concern the folder, if one was crowded out of its night's notes, or if bytes were moved in or out on a night with no note of that.
- Before a folder's history began, its changes may be in the history around it on any night on which that one changed. If the folder was new, only the nights on which the outer one lost something count. A night on which a gain hid a loss there counts too, and so do all before it. Where there was no room to save when histories began, a night on which the outer one came out even or ahead is taken to have lost nothing.
- Nights with no count of what moved are worked out from the notes of moves. They're refused up to the last night that may have lost a note, which is one with ten, or with 1, 2, 3 or 5 if a state with no record of that takes over a quarter of its limit. They're also refused up to a move that was around the folder, or that went in or out and may have lost bytes or taken a history along. A folder that moved and turned unreadable at once has no note, and is missed on such nights.
