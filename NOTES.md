# Notes

## Rules that must always hold
1. The changes that I'm shown, with the remainder, add up to the exact change in bytes. With `--in`, that's the difference between the folder's sizes on the two nights.
2. A folder that I move within one disk never counts as growth.
3. A folder that couldn't be read never counts as freed space, even if I tell `plan` to delete it.
4. The saved state is never larger than its limit.
5. I'm never told that a disk will last if its forecast peaks reach capacity while I'm away.
6. A bad listing, a crash or two runs at once never cost me the nights that I've recorded. Nor does a new version: a state that's already saved still opens, with all of its nights.
7. If the free room that I give keeps falling, at a steady pace that uses it up before I'm back, I'm never told that the disk will last. The exception is a known cycle, whose room has come back twice, and would outlast its longest fall so far. `plan` first allows for the bytes that my steps free and the growth that they stop.
8. Room that's lost or gained outside the listing never makes the forecast more hopeful than it is for the same listings with only the latest `--free`.
9. I'm never told that a disk will last if that depends on a folder that's reported as cleared at irregular times being cleared again.
10. Any one line of `plan`'s advice is enough. With it done, the forecast stays under capacity, with my spare room left, until I'm back, even if no irregular cleanup happens.
11. With no steps, `plan` gives `report`'s verdict. It never changes the saved state.

A listing has only names and sizes, so some events look alike. Rules 2 and 3 are read this way:
- **The contents of an unreadable folder show up elsewhere.** Rules 2 and 3 conflict here. They're taken as copied and not moved, since that makes the disk look fuller.
- **A folder vanishes on the night that another turns unreadable.** It's taken as moved into that one, and isn't freed until every folder that turned unreadable that night has been read or left out of a listing. A folder counts as vanished if none of its files is left. One elsewhere with the same file names and fewer bytes doesn't count if it has under half as many, or is small enough to have been there unremembered.
- **A folder is moved into one that was already unreadable,** or is moved, renamed and made unreadable all on one night. It's taken as deleted. Otherwise nothing could be deleted on a disk that has a lost+found. The first gives the same listings as a move from one unreadable folder to another, and the second as a move into an unreadable folder that nothing shows to have been there before.
- **A folder is moved, and most of its files are replaced or deleted on the same night.** It's taken as one folder deleted and another written. So are single files that go into another folder, and a folder that's merged into one that's there already. The disk's total doesn't grow, unless a folder turns unreadable that night.
- **A folder is moved, and one with all its file names and no fewer bytes is written in its place.** It's taken to have stayed and been copied, unless what's in its place is exactly another folder that has left its own.
- **A folder vanishes, and could be any of several new ones.** One with the same parent is preferred, unless one has exactly its size. So that a move isn't growth, one that has its name and most of its sampled bytes in unchanged files counts as having its size.
- **Some folders are too small to remember one by one** (under a millionth of the bytes in use, beyond the largest 5,000, or more under a tight limit). Only their sum under each larger folder is known. What one sum loses and another gains is taken as a move, and what a sum loses as part of it becomes unreadable is taken to be still there. Growth in such sums on that very night can mask either, by as much as it adds, and can make the unreadable folder look new.

## Other rules
- A second listing on one day brings that night up to date, and keeps its `--free` unless it gives another. An earlier day, a future day and an empty listing are refused. Whatever any other listing lacks counts as deleted, however much that is.
- A disk holds at most 8 PiB, and a forecast looks at most ten years ahead.
- History covers 124 days, for up to 400 folders that hold 1% of the bytes in use or change by about 0.001% in a night.
- Growth in folders that are too small to remember is traced to the 2,000 largest folders that hold them, and otherwise to the nearest with a history, or to `(elsewhere)`.
- To fit the limit, that tracing goes first, then small folders, then folders' histories, and last the oldest nights, down to 15 days. If that's not enough, the night is refused. The report doesn't say when history was given up. The last four readings of `--free` are kept however old they are. About 10 bytes a night and 100 a disk are set aside for `--free`, whether it's given or not, so that giving it costs no detail.
- A damaged state is reported and never overwritten.
- A cycle may repeat every 2 to 42 days, or on a day of the month, which may be counted back from its end if it's among the last seven, or be a weekday such as its first or last Sunday. One such round in four may go wrong. While the nights fit several of these, or 28 days as well, the forecast takes the highest on each day. A folder that has been cleared three times at no regular interval is assumed to peak on any day. The peak and the day that are reported assume that it goes on being cleared.
- Such a folder's "other nights" are all on which it didn't shrink, one-time jumps included. Idle nights at the start of the history are left out if it was never idle for so long again.
- If a cleanup is overdue, its folder is assumed to go on filling as it used to. The date after "not cleared since" is that of the last drop, expected or not, that freed a third of a usual cleanup or half of what had built up.
- A job that began or grew lately is judged from its first round, if it keeps a rhythm and stands out from its folder's noise. One that keeps none is averaged over the whole history.
- A cycle's peaks are still expected until it has missed three rounds.
- Emptying a folder in the middle of its cycle doesn't lower its later peaks. Until its next cleanup, a deletion there only counts beyond what the cycle was holding, and the day that's given may be up to a round early.
- A one-time change in a folder that has no pattern doesn't affect which other folders are found to have one.
- Three jumps up of a like size count as growth, and are charged to the folder that holds them all. Deletions that keep no rhythm stay one-time however many there are, unless the folder refills between them. If it was never cleared before, that takes a week to be believed.
- Faster growth is believed after three nights, even uneven ones if each gained over three times what any ordinary night has. Slower growth is believed after seven, and is averaged in until then.
- A folder that shrinks on most nights, to a rhythm or for seven nights running is assumed to go on until it's empty.
- Growth is charged to the folder where the bytes first appeared. A folder with a pattern of its own takes its history along when it moves.
- An archive that loses bytes is judged together with an inbox that fed it on two nights or more, under the inbox's name. The moves have to come to a tenth of what the inbox gained or the archive lost, and what's written in the archive itself to no more than a tenth of them. Otherwise the inbox counts as growing, and the archive as shrinking only until it's empty.
- If a moved folder's growth then goes on at the old path and not the new, by a third of a usual gain, the old path gets that history back. From then on the history stays put whenever the folder goes to such a place again, which means into the same folder, apart from any digits. A folder that's unreadable, or that joined or replaced others, keeps what it took.
- An unreadable folder is assumed to keep to its pattern, but never to free any room. Its growth counts from the night that it was last read, or from a later `--free` if no `--capacity` has been given since. So a cycle that should be at its trough on the night of that `--free` has its whole rise still to come. One with no rhythm is never taken to have peaked already.
- If `--free` was last given while a folder was unreadable, what it had gained by then comes off that room a second time once it's listed. The day is early until `--free` is given again.
- A forecast that looks good is "may or may not last" if the latest night is over three days old, or a folder that held bytes can't be read. A folder that has never been read is only mentioned.
- It's also "may or may not last" if the free room fell between each of its last four readings (or three, if that's all there are), and the slowest of those falls would use it up before I'm back. If two such falls have ended before and given back at least half of their room, that's a cycle, and the fall is only taken to last as long as the longest of those, unless it's already longer. None of this applies if `--free` has been left out for longer than the fall had lasted.
- Those doubts come before the one about irregular cleanups. If two such folders would add the same, it names the first by name.
- Lost room is the fall in free room between two nights with `--free`, less the listing's growth and what unreadable folders are assumed to have gained. If such a folder is read again, the nights in between count as nights without `--free`. So do nights that were saved before the program kept the free room.
- A new `--capacity` doesn't end lost room. That's still counted from the last night with `--free`, until those nights leave the history.
- Room that's gained outside the listing is left out of the forecast. If the free room also rises and falls in a cycle, the cycle's peaks still count.
- When growth passes from outside the listing into it, as when a folder is read for the first time, the lost room takes the usual seven nights to be believed slower.
- `plan` and `changes --in` know a folder that's remembered one by one, has a history or couldn't be read, and any folder around one of those. `/` is the whole listing. A folder's remembered bytes leave out small folders that are only known as part of a sum further up.
- `plan` lists deletions and then pauses, each by name. It leaves out a step that's repeated, a pause within a folder that's paused or deleted, and a deletion within another.
- A step only stops what's charged to its folder or to one within it. So pausing one day's folder of a camera stops nothing, and nor does pausing an archive whose cleanups are charged to the inbox that feeds it.
- Deleting a folder that couldn't be read is listed as a deletion of 0 B, and acts as a pause.
- What a cycle was holding is how far it stood above its trough on the latest night. All the deletions within it count beyond that together, even if it's paused or is supposed never to be cleared again. `(elsewhere)` can be such a cycle, but a folder with a pattern of its own isn't part of the one around it. A folder that's shrinking only goes on to free what my deletions leave in it.
- In the doubt about falling free room, the growth that a step stops is what its folders gained between the same readings. The fall is only slowed by the least that they gained, and is faster if they were shrinking.
- In the doubt about irregular cleanups, a paused folder is supposed to go uncleared until today.
- The amount to free is rounded up in its last digit, but the pauses are chosen and ranked by exact bytes. A folder is only offered if it's expected to rise before I'm back, apart from any folders within it that have patterns of their own.
- `changes --in` judges the folder as if it were a disk of its own, so a row's kind may differ from the whole disk's table. What isn't traced to a folder within it is charged to the folder itself. A history that a folder took along counts at its new path if it moved within the folder, and otherwise where it was written. On nights that have both kinds, it all counts where it was written.
- Its notes are the moves and unreadable folders that are at, within or around the folder. Moving the files at the top of a disk doesn't concern any folder. It says "Other moves aren't listed." if over five concern it, if one was crowded out of its night's notes, or if bytes were moved in or out on a night with no note of that.
- It refuses a folder that has no history, or whose changes in those days may be in the history of a folder around it. Those are the nights before its own began on which the outer one changed. If the folder was new, only the nights on which the outer one lost something count. A night on which a gain hid a loss there counts too, and so do all before it.
- When each history began is saved only if it fits in the limit at no other cost. Where it wasn't saved, a history is taken to have begun with its first change, and a night on which the outer one came out even or ahead is taken to have lost nothing.
- What's written and moved is tallied each night for every folder with a history, and for the 400 others into or out of which the most was moved. The tallies are only saved in room that's left after all else. Those with no moves go first.
- Nights without a tally are worked out from the notes of moves. They're refused up to the last night that may have lost a note, which is one with ten, or with 1, 2, 3 or 5 if a state with no record of that takes over a quarter of its limit. They're also refused up to a move that was around the folder, or that went in or out and may have lost bytes or taken a history along. A folder that moved and turned unreadable at once has no note, and is missed on such nights.
- `--in` answers for a folder that holds some that are too small to remember, since nearly every large folder does.
- `--in` with no disk's name is refused even for `/`.
