# Reviews

Bugs 1 to 6 below have since been fixed, and 7 to 9 haven't.

## 2027-01-09, at 1d057af
Three bugs were found. Every case is a disk named `tank`, with one `record` a night from 2024-03-01, which is night 0. Commands are run on the last night, and G is GiB.

### Bugs, worst first

**1. Two cameras that use the same file names: the wrong one is blamed, and `plan`'s advice doesn't save the disk.**
`door/` keeps its last seven days, and `yard/` keeps everything. Nothing is ever moved. On each night n from 0 to 13, record this with `--capacity 900G`:

| Path | Size | For each day d |
|-|-|-|
| `films/a.mkv` | 500G | |
| `door/DATE-OF-d/video.mp4` | 10G + (d + 10) MiB | from n − 6 to n |
| `yard/DATE-OF-d/video.mp4` | 10G + (d + 5) MiB | from −6 to n |

- Right answer: `yard/` gained 130.2G and `door/` 91 MiB. Pausing `door/` changes next to nothing, and the disk still fills on 03-27. SPEC.md asks for the folders responsible, and rules 1 and 10 in NOTES.md for a folder's exact change and for advice that's enough.
- What it did: `report` names `door/` at +10.0 GiB a day, and not `yard/`. `plan tank` advises "Pause door/.", and `plan tank --pause door` says "will last" and exits with 0. Neither gives any warning. `changes tank --in door` totals +130.2 GiB and `--in yard` +26.0 MiB, with notes that `door/`'s days "may have moved" to `yard/`.
- It doesn't depend on those sizes. With 30 nights, and files `00.mp4` to `23.mp4` of 380 to 470 MiB at random in each day's folder, `--in` gave +158.9G for the camera that had lost 0.8G, and +129.0G for the one that had gained 288.7G. With both cameras at the top of the disk, `report` named only `(elsewhere)`, on 4 disks of 4.

**2. A cleanup on the first Sunday of each month gives a wrong "will last".**
Record nights 0 to 112 (2024-06-21) with `--capacity 130G`. `films/a` is 90G, and `films/b` adds 10G from 05-10 on. `backups/f` is 1G on night 0 and gains 1G a night, but is 0 on each month's first Sunday (03-03, 04-07, 05-05 and 06-02).

- Right answer: "will NOT last", or at least "may or may not last". The next cleanup is on 07-07, so the disk is full on 07-02. The history already has a round of 35 days that reached 34G, and it's longer than the 93 nights that README.md asks for. By NOTES.md, cleanups at no regular interval aren't relied on.
- What it did: `report` says "tank will last until 2024-07-12" and "Its peaks don't reach capacity within ten years", and exits with 0. It takes `backups/` to clear "27.0 GiB every 28 days". `plan` agrees.
- With 100G of films from the start, the same wrong verdict came on 18 or 19 nights running, before each of the next three five-week rounds (June, September and December). With `--free` given every night, the verdict on 06-21 is "may or may not last", though the peak is as wrong.

**3. `changes --in` says nothing of a move out of the folder, if ten larger moves happened that night.**
Night 0, with `--capacity 1T`, has `a/d0/f0` to `a/d9/f9` of 20G to 29G, and `media/x/x.mkv` and `media/y/y.mkv` of 10G each. On night 1, each `a/dN` is renamed `a/eN`, and `media/x` is moved to `old/x`.

- Right answer: a total of 0, with a note that `media/x/` moved to `old/x/`, or at least that some moves aren't listed. README.md says that a folder that's moved in or out "is noted under the table", and that's all that explains why the total isn't the change in size.
- What it did: `changes tank --in media` prints a total of 0 and no note at all, though the folder has halved.

### For the owner to decide
README.md or NOTES.md allows each of these. All were tried, and each could hurt.
- **A shrinking file is expected to free other folders' bytes.** `q.dat`, at the top of the disk, loses 1G a night and has 2G left, while `cam/` gains 1G a night. With 8G free, `report` says "will last", though the disk fills in 10 days. It counts on 122G being freed, of which 120G is in `films/` and `old/`, which never changed. The same goes for `dl/queue` beside `dl/keep/`. NOTES.md says that a shrinking folder goes on until it's empty, but README.md doesn't list this as a wrong "will last".
- **A listing that's cut short frees an unreadable folder, even if the whole one is recorded that same day.** `priv/` (50G) has been `?` for five nights. After a listing without that line, and then one with it, `changes` shows −50G at `priv/`, and the verdict goes from "may or may not last" to "will last". Leaving a folder out is the documented way to release it, but here it undoes rule 3 by accident.
- **A move into a folder that was already unreadable** shows as 50G freed.
- **A folder that's emptied by hand every week** is expected to be emptied while you're away: "will last" with 9G free and 21G to come.
- **A monthly job that has run twice** is left out: "will last" with 19G free and 30G due in 12 days.
- **An irregularly cleared folder that has doubled its pace** for 13 nights: "will last" with 34G free, though it would add 42G.
- **`--limit 1K`** turns "will NOT last" into "will last" for a monthly peak, and doesn't say so.
- **`changes --in` can be far off at the default limit.** On a 1T disk, 3,000 small folders in `mail/` gained 1.35 GB while as many in `cache/` lost that much, and `--in mail` gave 0 with no note. And a single 50G file that's moved from `dl/` to `tv/` is +50G of growth for `--in tv`.
- **`plan` may advise freeing more than there is,** as in "Free 170.1 GiB" with 110G in use.

### Also tried, with no bug found
- 3,000 random disks with moves, unreadable folders, missed nights, second listings and tight limits, through `record`, `report`, `plan` and `changes`. None crashed.
- About 26,000 answers of `changes --in` on 1,000 random disks with unique file names, against the true change. Two disks differed. On one, a file was deleted on the night that its folder moved, and was charged to the new path. The other had a 3K limit, and wasn't looked into.
- 17 kinds of daily, weekly and monthly job, on up to 40 disks each that were bound to fill. Apart from bug 2, "will last" was only said for five disks with random bursts, and for one with a weekly job and a monthly cleanup, whose forecast peak was 0.5G under capacity.
- 300,000 folders moved at once, 20,000 unreadable folders, paths 1,900 deep, and 380 histories of 124 nights. Each command took under 3 s, apart from a ten-year `plan` at 10 s.
- 20 runs at once, a state that's cut short, empty or behind a link, names with control characters or bad UTF-8, a report piped into `record`, and a gap of 200 days.

## 2027-01-09, a second review, at 2537cfd
Six more bugs were found, and they're numbered on from the first review's. The disk, the nights and G are as above.

### Bugs, worst first

**4. A peak on the last day of each month gives a wrong "will last".**
Record nights 0 to 112 (2024-06-21) with `--capacity 120G`. `films/a` is 80G, and `films/b` adds 20G from night 95 on. `dump/x` is 30G, and is only there on each month's last day (03-31, 04-30 and 05-31).

- Right answer: "will NOT last", since the disk needs 130G on 06-30. The cycle has been seen three times, in more than the 93 nights that README.md asks for.
- What it did: `report` says "tank will last until 2024-07-12", with a peak of 107.7 GiB, and exits with 0. It says that `dump/` "fills and clears 48.7 GiB every month, and -374.6 MiB a day". `plan` agrees, and so does `report` with `--free` given every night.
- More history doesn't help. Over a year with all 124 days recorded, the forecast was over 10G too low on 124 of the 246 nights that had a peak due within the trip. That never happened with a peak on the 1st, 15th, 28th, 29th or 30th.

**5. A nightly backup is taken for a move, so the original is blamed, and `plan`'s advice doesn't save the disk.**
`docs/` is copied just after each listing, and has one small edit during the day. Nothing is ever moved or deleted. On each night n from 0 to 13, record this with `--capacity 750G`:

| Path | Size | For each day d |
|-|-|-|
| `films/a.mkv` | 500G | |
| `docs/big.db` | 10G | |
| `docs/notes.txt` | 1000 + n bytes | |
| `backups/DATE-OF-d/big.db` | 10G | from −1 to n − 1 |
| `backups/DATE-OF-d/notes.txt` | 1000 + d bytes | from −1 to n − 1 |

- Right answer: `backups/` gained 130G, and `docs/` 13 bytes. Pausing `backups/` saves the disk, and with `docs/` paused it still fills on 03-24. SPEC.md asks for the folders responsible, and rules 1 and 10 in NOTES.md for a folder's exact change and for advice that's enough.
- What it did: `report` names only `docs/`, at +10.0 GiB a day. `plan tank` advises "Pause docs/.". With `--pause docs` it says "will last" and exits with 0, and with `--pause backups` it says "will NOT last". `changes tank --in docs` totals +130.0 GiB, and `--in backups` 0. The notes say that `docs/` "moved" each night, and not that it may have.
- Unlike bug 1, it needs no deletion, and one copy is enough. Copy `photos/` (100 files of 1G) to `copy/`, and add a 1 MiB file to `photos/`. `changes` then shows +100.0 GiB at `photos/`, and "photos/ moved to copy/".

**6. After two small moves and three deletions, a folder's growth is charged to the folder that the moves came from.**
Record nights 0 to 29 with `--capacity 750G`:

| Path | Size | When |
|-|-|-|
| `films/a.mkv` | 500G | always |
| `cam/video` | (n + 10) × 5G | always |
| `dl/log` | (n + 10) × 100 MiB | always |
| `cam/old0/x0.mp4`, `cam/old1/x1.mp4`, `cam/old2/x2.mp4` | 10G, 40G, 150G | before nights 5, 16 and 24 |
| `dl/clip0/c0.mp4`, `dl/clip1/c1.mp4` | 1G each | their folders move into `cam/` on nights 8 and 19 |

- Right answer: `cam/` at +5.0 GiB a day, and advice to pause it. NOTES.md charges growth "to the folder where the bytes first appeared". With `dl/` paused, the disk still fills on 04-09. With only `clip0`, `report` does name `cam/`.
- What it did: `report` names only `dl/`, at +5.1 GiB a day. `plan tank` advises "Pause dl/.". With `--pause dl` it says "will last" and exits with 0, and `--pause cam` changes nothing. `changes tank` shows +147.8 GiB at `dl/`, while `--in dl` gives the true +2.8 GiB.
- With the nights chosen at random, and three or four deletions of 5G to 150G, `--pause dl` gave that wrong "will last" on 27 disks of 40.

**7. Nights on which nothing could be read count toward the eight that are needed.**
With `--capacity 600G`, nights 0 to 6 have only the entry `?`, a tab and no path, which is what README.md's `find` prints for a disk that it can't read. The permissions are then mended, and night 7 has `cam/f` of 570G, which gains 10G a night.

- Right answer: "may or may not last", since the disk has been seen once. README.md says that it "needs 8 nights to say that a disk will last". It's full three days later.
- What it did: "tank will last until 2024-03-29" and "Its peaks don't reach capacity within ten years", with exit 0 and no mention of anything unreadable. It's the same if only `cam/` was unreadable, beside a 1G `films/a`. With `--free` every night, the verdict is right.

**8. After one short listing, old folders that never change are taken to be growing, for seven weeks.**
Record nights 0 to 35 with `--capacity 1100G`. `films/a.mkv` is 500G, and there's a 10G `cam/DATE-OF-d/d.mp4` for each d from 0 to n. Night 28's listing lacks `cam/`, and all the others are whole.

- Right answer: "will last", with a peak of 1,070G, as it says if night 28 is whole. README.md has a short listing look like a deletion, but all of it came back the next night.
- What it did: "will NOT last", with a peak of 1.5 TiB, also with `--free` every night. `plan` advises "Free 400.1 GiB", or pausing days that are long over, such as `cam/2024-03-21/`. `changes tank --in cam/2024-03-26` shows +30.0 GiB of steady growth in a folder that never held over 10G, and a jump of −10.0 GiB on 04-03, when nothing happened there.
- With 240G kept free each night, of which the trip needs 210G, `report` didn't say "will last" again until night 81.

**9. One missed night can turn a weekly cycle into steady growth.**
Record nights 0 to 27, apart from night 21, with `--capacity 560G`. `films/a` is 500G. `job/f` is 0 on every seventh night, from night 0. On the others it gains 5G if n mod 3 is 2, and otherwise 4G.

- Right answer: "will last", with a peak of 526G. Two cleanups were seen, and night 22 shows that the third happened too.
- What it did: "will NOT last", with a peak of 617.0 GiB, and `job/` at "+4.3 GiB a day since 2024-03-15". The verdict was wrong on each of nights 22 to 27.
- With nine weeks of history and gains that vary by a fifth, missing one of the last two cleanup nights gave that false alarm in 7 tries of 40. With no night missed, it never did.

### For the owner to decide
README.md or NOTES.md allows these, or is silent. Each was tried.
- **Three small deletions by hand are counted on to continue.** Take bug 6's disk with no clips, deletions of 8G each and `--capacity 795G`. `cam/` is forecast at +4.2 GiB a day, and not 5. `report` says "will last" with no doubt about cleanups, though the disk fills on 04-18, two days before you're back.
- **Growth that keeps speeding up is forecast too low.** For a 50G folder that grows by 4% a night, the peak in three weeks was 27G too low, of 64G to come. README.md doesn't list this as a wrong "will last".
- **A path that's listed twice counts twice,** with no warning, as when `find` appends to last night's listing.

### Also tried, with no bug found
- 11 kinds of growing, cycling and shrinking folder, each renamed, wrapped, moved up, moved back or swapped on eight different nights. In 968 cases, the peak was never over 1G too low, and was over 8G too high in two.
- 960 cases of a folder or a whole disk that's unreadable for a while, a gap of nine nights, a short listing, or a bad listing that's mended the same day. Apart from bugs 7 and 8, the peak was only over 16G off where a weekly job's folder had been read on 15 nights or fewer.
- 27 kinds of job, such as rotated logs, full and incremental backups, and folders by month, recorded every night, on weekdays, or with nights missed. The peaks that were far too low were those above, and jobs on a month's first Sunday, as in bug 2. Those that were too high weren't looked into, apart from bug 9.
- Eight disks of 54,000 files in one state, `forget`, dates back to year 0, options out of range, and README.md's `find` on real files with a link and a line break in a name.
