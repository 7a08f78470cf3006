# Reviews

## 2027-01-09, at 1d057af
Three bugs were found. Every case is a disk named `tank`, with one `record` a night from 2024-03-01, which is night 0. Commands are run on the last night, and G is GiB.

### Bugs, worst first

**1. Two cameras that use the same file names: the wrong one is blamed, and `plan`'s advice doesn't save the disk.**
`door/` keeps its last seven days, and `yard/` keeps everything. Nothing is ever moved. On each night n from 0 to 13, record this with `--capacity 900G`:

| Path | Size | For each day d |
|-|-|-|
| `films/a.mkv` | 500G | |
| `door/DATE-OF-d/video.mp4` | 10G + (d + 10) MiB | from n − 6 to n |
| `yard/DATE-OF-d/video.mp4` | 10G + (d + 5) MiB | from −6 to n |

- Right answer: `yard/` gained 130.2G and `door/` 91 MiB. Pausing `door/` changes next to nothing, and the disk still fills on 03-27. SPEC.md asks for the folders responsible, and rules 1 and 10 in NOTES.md for a folder's exact change and for advice that's enough.
- What it did: `report` names `door/` at +10.0 GiB a day, and not `yard/`. `plan tank` advises "Pause door/.", and `plan tank --pause door` says "will last" and exits with 0. Neither gives any warning. `changes tank --in door` totals +130.2 GiB and `--in yard` +26.0 MiB, with notes that `door/`'s days "may have moved" to `yard/`.
- It doesn't depend on those sizes. With 30 nights, and files `00.mp4` to `23.mp4` of 380 to 470 MiB at random in each day's folder, `--in` gave +158.9G for the camera that had lost 0.8G, and +129.0G for the one that had gained 288.7G. With both cameras at the top of the disk, `report` named only `(elsewhere)`, on 4 disks of 4.

**2. A cleanup on the first Sunday of each month gives a wrong "will last".**
Record nights 0 to 112 (2024-06-21) with `--capacity 130G`. `films/a` is 90G, and `films/b` adds 10G from 05-10 on. `backups/f` is 1G on night 0 and gains 1G a night, but is 0 on each month's first Sunday (03-03, 04-07, 05-05 and 06-02).

- Right answer: "will NOT last", or at least "may or may not last". The next cleanup is on 07-07, so the disk is full on 07-02. The history already has a round of 35 days that reached 34G, and it's longer than the 93 nights that README.md asks for. By NOTES.md, cleanups at no regular interval aren't relied on.
- What it did: `report` says "tank will last until 2024-07-12" and "Its peaks don't reach capacity within ten years", and exits with 0. It takes `backups/` to clear "27.0 GiB every 28 days". `plan` agrees.
- With 100G of films from the start, the same wrong verdict came on 18 or 19 nights running, before each of the next three five-week rounds (June, September and December). With `--free` given every night, the verdict on 06-21 is "may or may not last", though the peak is as wrong.

**3. `changes --in` says nothing of a move out of the folder, if ten larger moves happened that night.**
Night 0, with `--capacity 1T`, has `a/d0/f0` to `a/d9/f9` of 20G to 29G, and `media/x/x.mkv` and `media/y/y.mkv` of 10G each. On night 1, each `a/dN` is renamed `a/eN`, and `media/x` is moved to `old/x`.

- Right answer: a total of 0, with a note that `media/x/` moved to `old/x/`, or at least that some moves aren't listed. README.md says that a folder that's moved in or out "is noted under the table", and that's all that explains why the total isn't the change in size.
- What it did: `changes tank --in media` prints a total of 0 and no note at all, though the folder has halved.

### For the owner to decide
README.md or NOTES.md allows each of these. All were tried, and each could hurt.
- **A shrinking file is expected to free other folders' bytes.** `q.dat`, at the top of the disk, loses 1G a night and has 2G left, while `cam/` gains 1G a night. With 8G free, `report` says "will last", though the disk fills in 10 days. It counts on 122G being freed, of which 120G is in `films/` and `old/`, which never changed. The same goes for `dl/queue` beside `dl/keep/`. NOTES.md says that a shrinking folder goes on until it's empty, but README.md doesn't list this as a wrong "will last".
- **A listing that's cut short frees an unreadable folder, even if the whole one is recorded that same day.** `priv/` (50G) has been `?` for five nights. After a listing without that line, and then one with it, `changes` shows −50G at `priv/`, and the verdict goes from "may or may not last" to "will last". Leaving a folder out is the documented way to release it, but here it undoes rule 3 by accident.
- **A move into a folder that was already unreadable** shows as 50G freed.
- **A folder that's emptied by hand every week** is expected to be emptied while you're away: "will last" with 9G free and 21G to come.
- **A monthly job that has run twice** is left out: "will last" with 19G free and 30G due in 12 days.
- **An irregularly cleared folder that has doubled its pace** for 13 nights: "will last" with 34G free, though it would add 42G.
- **`--limit 1K`** turns "will NOT last" into "will last" for a monthly peak, and doesn't say so.
- **`changes --in` can be far off at the default limit.** On a 1T disk, 3,000 small folders in `mail/` gained 1.35 GB while as many in `cache/` lost that much, and `--in mail` gave 0 with no note. And a single 50G file that's moved from `dl/` to `tv/` is +50G of growth for `--in tv`.
- **`plan` may advise freeing more than there is,** as in "Free 170.1 GiB" with 110G in use.

### Also tried, with no bug found
- 3,000 random disks with moves, unreadable folders, missed nights, second listings and tight limits, through `record`, `report`, `plan` and `changes`. None crashed.
- About 26,000 answers of `changes --in` on 1,000 random disks with unique file names, against the true change. Two disks differed. On one, a file was deleted on the night that its folder moved, and was charged to the new path. The other had a 3K limit, and wasn't looked into.
- 17 kinds of daily, weekly and monthly job, on up to 40 disks each that were bound to fill. Apart from bug 2, "will last" was only said for five disks with random bursts, and for one with a weekly job and a monthly cleanup, whose forecast peak was 0.5G under capacity.
- 300,000 folders moved at once, 20,000 unreadable folders, paths 1,900 deep, and 380 histories of 124 nights. Each command took under 3 s, apart from a ten-year `plan` at 10 s.
- 20 runs at once, a state that's cut short, empty or behind a link, names with control characters or bad UTF-8, a report piped into `record`, and a gap of 200 days.
