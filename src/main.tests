// These tests run the real main on a simulated machine.
import codec
import server/scenarios { CommandResult, read_file_bytes, run_command, write_file }
import ./samples { gib, only_if, printed_bytes }

const state_file = "/home/.local/state/disklast/disklast.state"

pub const january_2025 = 20_089

// A day of March 2024.
pub fn march(day: Int) -> Day { 19_782 + day }

pub fn run_on(day: Day, arguments: Str, input: Str = "") -> CommandResult {
  run_command("--date {days.date(day)} {arguments}", input: input)
}

// Records a night of tank. Its entries may be written for short, as in "5 a/x, ? b".
pub fn record_on(day: Day, entries: Str, options: Str) {
  input = entries.replace(", ", "\n").replace(" ", "\t")
  expect run_on(day, "record tank {options}", input) == CommandResult {}
}

pub fn with_no_disks(scene: fn()) {
  scenarios.run(main, autostart: false, settings: ["HOME=/home"], scene)
}

// Starts with tank's nights from 0, which is on `first`, to `last`.
pub fn with_nights(first: Day, last: Int, capacity: Str, entries: fn(Int) -> Text, scene: fn()) {
  with_no_disks(() => {
    for night in 0..=last {
      record_on(first + night, entries(night), "--capacity {capacity}")
    }

    scene()
  })
}

// Starts with one night of a disk named tank.
fn with_tool(scene: fn()) {
  scenarios.run(
    main,
    autostart: false,
    settings: ["HOME=/home"],
    files: [("small", "100\ta/x\n"), ("large", "300\ta/x\n")],
    () => {
      expect run_command("record tank small --capacity 1K --date 2020-01-01") == CommandResult {}
      scene()
    },
  )
}

fn refused(message: Str) -> CommandResult {
  CommandResult { exit_code: 2, stderr: "disklast: {message}\n" }
}

fn expect_refusal(arguments: Str, message: Str, input: Str = "") {
  before = read_file_bytes(state_file)
  expect run_command(arguments, input: input) == refused(message)
  expect before is not none and read_file_bytes(state_file) == before
}

test "a bad listing is refused, and leaves the state as it was" with scenarios {
  with_tool(() => {
    expect_refusal(
      "record tank",
      "entry 2 of the listing: expected a size in bytes, a tab and a path",
      input: "1\ta\nb\n",
    )
    expect_refusal(
      "record tank",
      "entry 1 of the listing: it has a NUL byte. If entries end with one, give --null",
      input: "1\ta\u{0}2\tb\u{0}",
    )
    expect_refusal("record tank", "the listing is empty. Is the disk mounted?")
    expect_refusal("record tank x", "\"x\": no such file or folder")
    expect_refusal(
      "record tank",
      "the sizes add up to more than 8 PiB",
      input: "?\ta\n9007199254740992\tb\n",
    )
  })
}

test "a bad command is refused, and leaves the state as it was" with scenarios {
  with_tool(() => {
    expect_refusal("record usb small", "usb is a new disk, so it needs --capacity or --free")
    expect_refusal(
      "record tank small --date 2019-12-31",
      "tank already has a later night, 2020-01-01",
    )
    expect_refusal("record tank small --date 2999-01-01", "2999-01-01 is in the future")
    expect_refusal("record tank small --free 8P", "the sizes add up to more than 8 PiB")
    expect_refusal("forget usb", "there's no disk named usb")
  })
}

test "the limit is remembered, and one that can't be met is refused" with scenarios {
  many = List.filled_by(200, at => "1000\tfolder{at}/file{at}\n").join("")
  with_tool(() => {
    expect run_command("record tank small --limit 1K") == CommandResult {}
    expect run_command("record tank", input: many) == CommandResult {}
    before = read_file_bytes(state_file)
    expect before is some(saved) and saved.size <= 1024

    outcome = run_command("record tank small --limit 10")
    expect outcome.exit_code == 2 and outcome.stderr.ends_with("Give a higher --limit\n")
    expect read_file_bytes(state_file) == before
  })
}

test "a damaged state isn't overwritten" with scenarios {
  with_tool(() => {
    write_file(state_file, "rubbish")
    expect_refusal("record tank small --free 1K", "the saved state is damaged")
  })
}

test "a disk can be forgotten" with scenarios {
  with_tool(() => {
    expect run_command("forget tank") == CommandResult {}
    expect_refusal("forget tank", "there's no disk named tank")
  })
}

test "changes are printed for each disk" with scenarios {
  with_tool(() => {
    _ = run_command("record tank --date 2020-01-02", input: "?\ta\n50\tb\u{1b}/y\n")
    expect run_command("changes") == CommandResult {
      stdout: """
        tank, from 2020-01-01 to 2020-01-02
          kind       bytes  about  folder
          steady       +50  +50 B  b\u{fffd}/     +50 B a day
          remainder      0    0 B
          total        +50  +50 B
          Couldn't read a/. Its last known 100 B is still counted.

        """,
    }

    expect_refusal("changes usb", "there's no disk named usb")
  })
}

test "the report gives a verdict, in words and as its exit code" with scenarios {
  with_tool(() => {
    expect run_command("report --date 2020-01-01") == CommandResult {
      exit_code: 3,
      stdout: """
        tank may or may not last until 2020-01-22: it has 1 of the 8 nights needed.
          100 B of 1.0 KiB was in use on 2020-01-01.

        """,
    }

    for day in 2..=8 {
      _ = run_command("record tank --date 2020-01-0{day}", input: "{50 + 50 * day}\ta/x")
    }

    expect run_command("report --date 2020-01-08") == CommandResult {
      exit_code: 1,
      stdout: """
        tank will NOT last until 2020-01-29.
          450 B of 1.0 KiB was in use on 2020-01-08.
          Its highest peak while you're away is expected to be 1.5 KiB.
          Its peaks reach capacity on 2020-01-20.
          What's added by 2020-01-20:
            +600 B  a/  +50 B a day

        """,
    }

    short_trip = run_command("report tank --date 2020-01-08 --days 11")
    expect short_trip.exit_code == 0
      and short_trip.stdout.starts_with("tank will last until 2020-01-19.")
    expect_refusal("report --date 2020-01-07", "tank already has a later night, 2020-01-08")
    expect_refusal("report --state elsewhere", "no disk has been recorded yet")
  })
}

test "the exit code is that of the worst disk" with scenarios {
  // These are a disk that lasts, one that's full and one that's too new to tell.
  (names, code): (Str, u8) =
    each(("old", 0), ("new old", 3), ("full new old", 1), ("old full", 1), ("new full", 1))
  with_no_disks(() => {
    for name in names.words() {
      options = if name == "full" { "--free 0" } else { "--free 1K" }
      for day in (if name == "new" { 8 } else { 1 })..=8 {
        _ = run_command("--date 2024-03-0{day} record {name} {options}", input: "5\ta/x")
      }
    }

    expect run_command("--date 2024-03-08 report").exit_code == code
  })
}

test "two commands at once act as if one ran after the other" with scenarios {
  second = each("record usb small --free 1K", "record tank small", "forget tank", "changes")
  with_tool(() => scenarios.check_concurrent("record tank large", second))
}

test "after a kill, a power cut or a disk fault, the state is the old or the new" with scenarios {
  with_tool(() => scenarios.check_all_or_nothing("record tank large --date 2020-01-02", reads: [
    "changes",
  ]))
}

test "a disk won't last if its free room runs out, though its listing stays put" with scenarios {
  with_no_disks(() => {
    for day in 1..=10 {
      record_on(march(day), "{100 * gib}\tfilms/a.mkv\n", "--free {42 - 2 * day}G")
    }

    expect run_command("--date 2024-03-10 report") == CommandResult {
      exit_code: 1,
      stdout: """
        tank will NOT last until 2024-03-31.
          100.0 GiB of 122.0 GiB was in use on 2024-03-10.
          Its highest peak while you're away is expected to be 142.0 GiB.
          Its peaks reach capacity on 2024-03-21.
          What's added by 2024-03-21:
            +22.0 GiB  (not in the listing)  +2.0 GiB a day

        """,
    }
  })
}

test "lost room is ranked among the folders, and isn't among the changes" with scenarios {
  (trip, exit_code, headline, peak): (Str, u8, Str, Int) = each(
    ("", 1, "will NOT last until 2024-03-25", 167),
    ("--days 11", 3, "may or may not last until 2024-03-15: it has 4 of the 8 nights needed", 137),
    ("--days 12", 1, "will NOT last until 2024-03-16", 140),
  )

  with_no_disks(() => {
    for day in 1..=4 {
      entries = "{100 * gib}\tfilms/a.mkv\n{day * gib}\tcamera/door.mp4\n"
      record_on(march(day), entries, "--free {48 - 3 * day}G")
    }

    expect run_command("--date 2024-03-04 report {trip}") == CommandResult {
      exit_code,
      stdout: """
        tank {headline}.
          104.0 GiB of 140.0 GiB was in use on 2024-03-04.
          Its highest peak while you're away is expected to be {peak}.0 GiB.
          Its peaks reach capacity on 2024-03-16.
          What's added by 2024-03-16:
            +24.0 GiB  (not in the listing)  +2.0 GiB a day
            +12.0 GiB  camera/               +1.0 GiB a day

        """,
    }

    expect run_command("--date 2024-03-04 changes") == CommandResult {
      stdout: """
        tank, from 2024-03-01 to 2024-03-04
          kind                bytes     about  folder
          steady     +3,221,225,472  +3.0 GiB  camera/  +1.0 GiB a day
          remainder               0       0 B
          total      +3,221,225,472  +3.0 GiB

        """,
    }
  })
}

test "a good forecast is doubted if the free room alone would run out" with scenarios {
  with_no_disks(() => {
    // The two gains in the listing are taken for one-time jumps.
    for day in 1..=10 {
      size = 100 + only_if(day >= 3, 2) + only_if(day >= 8, 2)
      record_on(march(day), "{size * gib}\tfilms/a.mkv\n", "--free {42 - 2 * day}G")
    }

    outcome = run_command("--date 2024-03-10 report --days 11")
    expect outcome.exit_code == 3
    expect outcome.stdout.lines()[0]
      == "tank may or may not last until 2024-03-21: "
        + "its free room has been falling fast enough to run out."
    expect run_command("--date 2024-03-10 report --days 10").exit_code == 0
  })
}

test "a folder that's moved into one that turns unreadable isn't shown as freed" with scenarios {
  with_no_disks(() => {
    first = "{50 * gib}\tinbox/a.mkv\n{10 * gib}\tprivate/b\n{gib}\tother/c\n"
    record_on(march(1), first, "--capacity 100G")
    record_on(march(2), "?\tprivate\n{gib}\tother/c\n", "")
    expect run_command("--date 2024-03-02 changes") == CommandResult {
      stdout: """
        tank, from 2024-03-01 to 2024-03-02
          kind       bytes  about  folder
          remainder      0    0 B
          total          0    0 B
          Not growth: inbox/ may have moved to private/inbox/ on 2024-03-02 (50.0 GiB).
          Couldn't read private/. Its last known 60.0 GiB is still counted.

        """,
    }
  })
}

test "a new capacity is no growth" with scenarios {
  first_nights = each("--capacity 200G", "--free 100G")
  with_no_disks(() => {
    for day in 1..=10 {
      options: Text = if day <= 3 { first_nights } else { "--capacity {200 - 9 * day}G" }
      record_on(march(day), "{100 * gib}\tfilms/a.mkv\n", options)
    }

    outcome = run_command("--date 2024-03-10 report")
    expect outcome.exit_code == 0 and outcome.stdout.ends_with("within ten years.\n")
  })
}

test "changes aren't shown as of a day before the latest night" with scenarios {
  with_tool(() => {
    _ = run_command("record tank large --date 2020-01-05")
    expect_refusal("changes --date 2020-01-03", "tank already has a later night, 2020-01-05")
  })
}

// Each of these folders gains a file of this many GiB a day, and is emptied by hand five times.
fn record_downloads(paces: [(Str, Int)], capacity: Str) {
  var emptied = 0
  for day in 0..=46 {
    if day is 6 | 17 | 21 | 35 | 44 { emptied = day }
    var entries = "{100 * gib}\tfilms/a.mkv\n"
    for (folder, pace) in paces {
      for made in emptied..=day { entries.add("{pace * gib}\t{folder}/{folder}{made}\n") }
    }

    record_on(january_2025 + day, entries, "--capacity {capacity}")
  }
}

test "my own cleanups aren't counted on while I'm away" with scenarios {
  with_no_disks(() => {
    record_downloads([("downloads", 2)], "135G")
    expect run_on(january_2025 + 46, "report") == CommandResult {
      exit_code: 3,
      stdout: """
        tank may or may not last until 2025-03-09: it relies on downloads/ being cleared.
          106.0 GiB of 135.0 GiB was in use on 2025-02-16.
          Its highest peak while you're away is expected to be 133.2 GiB.
          Its peaks reach capacity on 2025-03-21.
          What's added by 2025-03-21:
            +29.1 GiB  downloads/  fills and clears 27.6 GiB at irregular times, and +161.7 MiB a day

        """,
    }

    // It would fill on 2025-03-03.
    expect run_on(january_2025 + 46, "report --days 14").exit_code == 0
    expect run_on(january_2025 + 46, "report --days 15").exit_code == 3
    expect run_on(january_2025 + 50, "report").stdout
      .lines()[0]
      .ends_with("it hasn't been recorded lately.")
  })
}

test "of the folders that need clearing, the one that would add most is named" with scenarios {
  (paces, capacity, name): (List<(Str, Int)>, Str, Str) = each(
    ([("cache", 1), ("downloads", 2)], "160G", "downloads/"),
    ([("tv", 2), ("downloads-old", 2), ("downloads", 2)], "220G", "downloads/"),
  )

  with_no_disks(() => {
    record_downloads(paces, capacity)
    expect run_on(january_2025 + 46, "report").stdout.lines()[0]
      == "tank may or may not last until 2025-03-09: it relies on {name} being cleared."
  })
}

test "nor are irregular cleanups outside the listing counted on" with scenarios {
  with_no_disks(() => {
    var emptied = 0
    for day in 0..=46 {
      if day is 6 | 17 | 21 | 35 | 44 { emptied = day }
      free = 33 - 2 * (day - emptied)
      record_on(january_2025 + day, "{100 * gib}\tfilms/a.mkv\n", "--free {free}G")
    }

    expect run_on(january_2025 + 46, "report").stdout.lines()[0]
      == "tank may or may not last until 2025-03-09: "
        + "it relies on (not in the listing) being cleared."
  })
}

test "a drive that's sold as 4 TB is full when it holds that much" with scenarios {
  with_no_disks(() => {
    arguments = "--date 2024-03-01 record usb --capacity 4TB"
    expect run_command(arguments, input: "4000000000000\tfilms/a.mkv\n") == CommandResult {}
    expect run_command("--date 2024-03-01 report") == CommandResult {
      exit_code: 1,
      stdout: """
        usb will NOT last until 2024-03-22.
          3.6 TiB of 3.6 TiB was in use on 2024-03-01.
          It's already full.

        """,
    }
  })
}

// A camera gains 2 GiB a day, and is unreadable when the free room is given again ten days later.
fn record_locked_camera() {
  for day in 1..=3 {
    entries = "{100 * gib}\tfilms/a.mkv\n{2 * day * gib}\tcamera/door.mp4\n"
    record_on(march(day), entries, "--free {50 - 2 * day}G")
  }

  record_on(march(13), "{100 * gib}\tfilms/a.mkv\n?\tcamera\n", "--free 24G")
}

test "the free room already allows for what an unreadable folder has taken" with scenarios {
  (trip, exit_code, headline, peak): (Str, u8, Str, Int) = each(
    ("", 1, "will NOT last until 2024-04-03", 148),
    ("--days 11", 3, "may or may not last until 2024-03-24: it has 4 of the 8 nights needed", 128),
  )

  with_no_disks(() => {
    record_locked_camera()
    expect run_command("--date 2024-03-13 report {trip}") == CommandResult {
      exit_code,
      stdout: """
        tank {headline}.
          106.0 GiB of 130.0 GiB was in use on 2024-03-13.
          Its highest peak while you're away is expected to be {peak}.0 GiB.
          Its peaks reach capacity on 2024-03-25.
          What's added by 2024-03-25:
            +24.0 GiB  camera/  +2.0 GiB a day
          Couldn't read camera/. Its last known 6.0 GiB is still counted.

        """,
    }
  })
}

test "a capacity doesn't allow for it, even one that equals what --free gave" with scenarios {
  day = each(13, 14)
  with_no_disks(() => {
    record_locked_camera()
    record_on(march(day), "{100 * gib}\tfilms/a.mkv\n?\tcamera\n", "--capacity 130G")
    expect run_command("--date 2024-03-14 report").stdout.contains("capacity on 2024-03-15.")
  })
}

test "an inbox that's renamed into an archive every week is named" with scenarios {
  with_no_disks(() => {
    for day in 0..=40 {
      var entries = "{100 * gib}\tfilms/a.mkv\n"
      for made in 0..=day {
        week = made / 7 + 1
        folder: Text = if day >= 7 * week - 1 { "archive/week{week}" } else { "inbox" }
        if made % 7 != 6 { entries.add("{2 * gib}\t{folder}/{made}.mkv\n") }
      }

      record_on(january_2025 + day, entries, "--capacity 200G")
    }

    expect run_on(january_2025 + 40, "report") == CommandResult {
      exit_code: 1,
      stdout: """
        tank will NOT last until 2025-03-03.
          172.0 GiB of 200.0 GiB was in use on 2025-02-10.
          Its highest peak while you're away is expected to be 208.0 GiB.
          Its peaks reach capacity on 2025-02-27.
          What's added by 2025-02-27:
            +28.0 GiB  inbox/  +1.7 GiB a day

        """,
    }

    expect run_on(january_2025 + 40, "changes") == CommandResult {
      stdout: """
        tank, from 2025-01-11 to 2025-02-10
          kind                 bytes      about  folder
          steady     +55,834,574,848  +52.0 GiB  inbox/  +1.7 GiB a day
          remainder                0        0 B
          total      +55,834,574,848  +52.0 GiB
          Not growth: inbox/ moved to archive/week2/ on 2025-01-14 (12.0 GiB).
          Not growth: inbox/ moved to archive/week3/ on 2025-01-21 (12.0 GiB).
          Not growth: inbox/ moved to archive/week4/ on 2025-01-28 (12.0 GiB).
          Not growth: inbox/ moved to archive/week5/ on 2025-02-04 (12.0 GiB).

        """,
    }
  })
}

type Nights = Int where 8 <= it <= 24
type LongEnough = Int where 3 <= it <= 12
type Absence = Int where 1 <= it <= 3

// An inbox gains a file on each of some nights, is renamed, and is made again some nights later.
data Filing {
  filling: LongEnough,
  absence: Absence,
  has_subfolders: Bool,
  is_filled_as_it_moves: Bool,
}

fn Filing.length(self) -> Int { @filling + @absence }

fn Filing.entries(self, day: Int, inbox: Str, archive: Str) -> Text {
  var entries = ""
  for made in 0..=day {
    (round, phase) = (made / @length(), made % @length())
    if phase >= @filling + only_if(@is_filled_as_it_moves, 1) { continue }
    is_filed = day >= round * @length() + @filling
    folder: Text = if is_filed { "{archive}{round}" } else { inbox }
    entries.add("{gib}\t{folder}{if @has_subfolders { "/{made}" } else { "" }}/{made}.mkv\n")
  }

  entries
}

test "once a renamed folder has come back, its growth is charged to it alone" (
  filing: Filing,
  since: Nights,
  is_beside_archive: Bool,
) with scenarios {
  (inbox, archive) = if is_beside_archive { ("mail/new", "mail/old") } else { ("inbox", "old/") }
  today = filing.length() + since - 8
  with_no_disks(() => {
    for day in 0..=today {
      entries = "{100 * gib}\tfilms/a.mkv\n" + filing.entries(day, inbox, archive)
      record_on(january_2025 + day, entries, "--capacity 200G")
    }

    printed =
      run_on(january_2025 + today, "report").stdout + run_on(january_2025 + today, "changes").stdout
    rows = printed.lines().filter(line => line.contains(" a day") or line.contains("  jump "))
    expect rows.size >= 2 and rows.all(row => row.contains("  {inbox}/"))
  })
}

// An earlier version saved this, after an inbox had taken its history into three archives.
const scattered_history =
  "25299b2e82f31feeeb624474616e6b832ea191a5aecb8606072107b368767b3cd72ce181b5b56060816146606e"
    + "4566696c6d730049617263686976652f3000400047617263686976650049617263686976652f32004961726368"
    + "6976652f310045696e626f7800a502ed82b1c9834414f9acb5b5a102f4a6b5b51b56740d5518641fdd86156a6f"
    + "1fd1b818644566696c6d73834414f9acb5b5a302f4a6b5b51b3463430c141bb24c4548141bb2c8ecb6141f577e"
    + "8ca176cecb21183c49617263686976652f30834414f9acb5b5a302f4a6b5b51b6fe6e706141bf351571c141b36"
    + "afd96d141f708051ffefd70b59183c49617263686976652f31834414f9acb5b5a302f4a6b5b51b53cb6e1d141b"
    + "956a9144141b25f0fc68141f2666c90c048ae6e5183c49617263686976652f32834414f9acb5b5a102f4a6b5b5"
    + "1baf8935d4141f826d7d2b752dd39b1445696e626f780019e803837aadecd022eb606e4566696c6d7382b01a63"
    + "ec606049617263686976652f3082b01a63ec6064197a4e14197b4e144082b01a63ec6060476172636869766582"
    + "b01a63ec606049617263686976652f3282b01a63ec606c197d4e14197e4e14197f4e1419814e1419824e141983"
    + "4e1449617263686976652f3182b01a63ec606045696e626f7882b01a63ec606219854e14ad04c8043407288eb2"
    + "c5187860e019794e188c60e0197a4e18a060e0197b4e18a0a104610ab815b5b555e749617263686976652f3045"
    + "696e626f78183c01e0197c4e18b460e0197d4e18c860e0197e4e18dc60e0197f4e18dca104610ab815b5b555e7"
    + "49617263686976652f3145696e626f78183c01e019804e18f060e019814e19040160e019824e19180160e01983"
    + "4e191801a104610ab815b5b555e749617263686976652f3245696e626f78183c01e019844e192c0160e019854e"
    + "1a000040"

test "an inbox is named in nights that were saved before that was so" with scenarios {
  with_tool(() => {
    write_file(state_file, codec.from_hex(scattered_history) else panic("it's hex"))
    expect run_on(january_2025 + 12, "report").stdout.contains("  inbox/  +15 B a day")
  })
}

test "plan gives report's verdict, always with the peak, and saves nothing" with scenarios {
  with_tool(() => {
    expect run_command("plan tank --date 2020-01-01") == CommandResult {
      exit_code: 3,
      stdout: """
        tank may or may not last until 2020-01-22: it has 1 of the 8 nights needed.
          Its highest peak while you're away is expected to be 100 B.

        """,
    }

    for day in 2..=8 {
      _ = run_command("record tank --date 2020-01-0{day}", input: "{50 + 50 * day}\ta/x")
    }

    before = read_file_bytes(state_file)
    expect run_command("plan tank --date 2020-01-08 --days 12").exit_code == 1
    expect run_command("plan tank --date 2020-01-08 --days 11") == CommandResult {
      stdout: """
        tank will last until 2020-01-19.
          Its highest peak while you're away is expected to be 1000 B.

        """,
    }

    expect read_file_bytes(state_file) == before
    expect_refusal("plan usb", "there's no disk named usb")
    expect_refusal("plan tank --date 2020-01-07", "tank already has a later night, 2020-01-08")
  })
}

// Three folders grow by 3.5 GiB a day, 1 GiB more is lost, and some old films turn unreadable.
fn with_growing_tank(scene: fn()) {
  with_no_disks(() => {
    for at, free in ["59G", "55808M", "50G"] {
      day = at + 1
      entries = "{80 * gib}\tfilms/new/a.mkv\n{10 * gib}\tfilms/old/b.mkv\n"
        + (if day < 3 { "{5 * gib}\tfilms/old/private/c.mkv\n" } else { "?\tfilms/old/private\n" })
        + "{2 * day * gib}\tcamera/door.mp4\n{day * gib}\tlogs/app.log\n{day * gib / 2}\tmail/box\n"
      record_on(march(day), entries, "--free {free}")
    }

    before = read_file_bytes(state_file)
    scene()
    expect read_file_bytes(state_file) == before
  })
}

test "a plan supposes that a folder is paused today" with scenarios {
  with_growing_tank(() => {
    expect run_command("--date 2024-03-05 plan tank --days 10 --pause camera") == CommandResult {
      exit_code: 3,
      stdout: """
        tank may or may not last until 2024-03-15: it has 3 of the 8 nights needed.
          Supposing that camera/ is paused.
          Its highest peak while you're away is expected to be 139.5 GiB.
          Couldn't read films/old/private/. Its last known 5.0 GiB is still counted.

        """,
    }

    expect_refusal(
      "--date 2024-03-03 plan tank --pause film",
      "tank has no folder named film, or it's too small to be remembered",
    )
  })
}

test "a plan lists its deletions, with the bytes that could be read" with scenarios {
  with_growing_tank(() => {
    steps_taken = "--pause logs/ --delete films/old --delete camera/ --pause camera --pause logs"
    expect run_command("--date 2024-03-03 plan tank {steps_taken}") == CommandResult {
      exit_code: 3,
      stdout: """
        tank may or may not last until 2024-03-24: it has 3 of the 8 nights needed.
          Supposing that camera/ is deleted (6.0 GiB).
          Supposing that films/old/ is deleted (10.0 GiB).
          Supposing that logs/ is paused.
          Its highest peak while you're away is expected to be 121.0 GiB.
          Couldn't read films/old/private/. Its last known 5.0 GiB is still counted.

        """,
    }

    expect run_command("--date 2024-03-03 plan tank --delete films/old/private").stdout.lines()[1]
      == "  Supposing that films/old/private/ is deleted (0 B)."
    expect_refusal(
      "--date 2024-03-03 plan tank --delete film",
      "tank has no folder named film, or it's too small to be remembered",
    )
  })
}

test "a plan says how much to free, with room to spare if that's asked for" with scenarios {
  with_tool(() => {
    expect run_command("plan tank --date 2020-01-01 --spare 923").stdout.lines().size == 2
    expect run_command("plan tank --date 2020-01-01 --spare 2K") == CommandResult {
      exit_code: 3,
      stdout: """
        tank may or may not last until 2020-01-22: it has 1 of the 8 nights needed.
          Its highest peak while you're away is expected to be 100 B.
          To make room, do one of these:
            Free 1.1 KiB.

        """,
    }
  })
}

test "a plan advises what to free, or what to pause instead" with scenarios {
  with_growing_tank(() => {
    steps_taken = "--pause logs/ --delete films/old --pause logs"
    expect run_command("--date 2024-03-03 plan tank {steps_taken}") == CommandResult {
      exit_code: 1,
      stdout: """
        tank will NOT last until 2024-03-24.
          Supposing that films/old/ is deleted (10.0 GiB).
          Supposing that logs/ is paused.
          Its highest peak while you're away is expected to be 169.0 GiB.
          To make room, do one of these:
            Free 13.6 GiB.
            Pause camera/.
            Pause mail/ and free 3.1 GiB.
          Couldn't read films/old/private/. Its last known 5.0 GiB is still counted.

        """,
    }

    expect run_command("--date 2024-03-03 plan tank") == CommandResult {
      exit_code: 1,
      stdout: """
        tank will NOT last until 2024-03-24.
          Its highest peak while you're away is expected to be 200.0 GiB.
          To make room, do one of these:
            Free 44.6 GiB.
            Pause camera/ and free 2.6 GiB.
            Pause logs/ and free 23.6 GiB.
            Pause mail/ and free 34.1 GiB.
          Couldn't read films/old/private/. Its last known 5.0 GiB is still counted.

        """,
    }

    with_spare = "--delete camera --pause camera --spare 10G"
    expect run_command("--date 2024-03-03 plan tank {with_spare}") == CommandResult {
      exit_code: 3,
      stdout: """
        tank may or may not last until 2024-03-24: it has 3 of the 8 nights needed.
          Supposing that camera/ is deleted (6.0 GiB).
          Its highest peak while you're away is expected to be 152.0 GiB.
          To make room, do one of these:
            Free 6.6 GiB.
            Pause logs/.
            Pause mail/.
          Couldn't read films/old/private/. Its last known 5.0 GiB is still counted.

        """,
    }
  })
}

fn with_media(scene: fn()) {
  with_nights(march(1), 2, "500G", night => {
    "{80 * gib} films/a.mkv, {(4 + night) * gib} media/camera/door.mp4, "
      + "{gib + (night << 22)} media/photos/lib.db, {10 * gib} media/music/all.flac, "
      + "{2 * (1 + night) * gib} media2/b.mkv, {(1 + 8 * night) * gib} logs/app.log, ? lost+found"
  }, scene)
}

test "changes are shown for one folder" with scenarios {
  with_media(() => {
    expect run_command("changes tank --in media") == CommandResult {
      stdout: """
        tank, in media/, from 2024-03-01 to 2024-03-03
          kind                bytes     about  folder
          steady     +2,147,483,648  +2.0 GiB  media/camera/  +1.0 GiB a day
          steady         +8,388,608  +8.0 MiB  media/photos/  +4.0 MiB a day
          remainder               0       0 B
          total      +2,155,872,256  +2.0 GiB

        """,
    }

    expect run_command("changes tank --in media/ --top 1 --days 1") == CommandResult {
      stdout: """
        tank, in media/, from 2024-03-02 to 2024-03-03
          kind                bytes     about  folder
          steady     +1,073,741,824  +1.0 GiB  media/camera/  +1.0 GiB a day
          remainder      +4,194,304  +4.0 MiB
          total      +1,077,936,128  +1.0 GiB

        """,
    }

    expect run_command("changes tank --in films") == CommandResult {
      stdout: """
        tank, in films/, from 2024-03-01 to 2024-03-03
          kind       bytes  about  folder
          remainder      0    0 B
          total          0    0 B

        """,
    }
  })
}

test "the folder is written as for plan, and needs a disk" with scenarios {
  with_media(() => {
    expect run_command("changes tank --in /") == run_command("changes tank")
    expect run_command("changes tank --in ./media//") == run_command("changes tank --in media")
    expect_refusal(
      "changes tank --in medi",
      "tank has no folder named medi, or it's too small to be remembered",
    )
    expect_refusal(
      "changes tank --in=",
      "tank has no folder named , or it's too small to be remembered",
    )
    expect_refusal("changes --in media", "--in needs the name of a disk")
    expect_refusal("changes --in /", "--in needs the name of a disk")
    expect_refusal(
      "changes tank --in lost+found",
      "too little is remembered about lost+found/ on tank",
    )
  })
}

test "a folder's notes are the moves and unreadable folders that concern it" with scenarios {
  with_nights(
    march(1),
    1,
    "500G",
    night => {
      others =
        List.filled_by(6, at => "{900 + at} other/{1 + night}{at}/file{at}, ? other/locked{at}")
      mine = if night == 0 {
        "500 inbox/trip/a, 400 media/old/b, 300 media/private/deep/c, 200 loose"
      } else {
        "500 media/new/trip/a, 400 attic/b, ? media/private, 200 tidied/loose"
      }

      "{others.join(", ")}, 700 media/kept/d, {mine}"
    },
    () => {
      expect run_command("changes tank --in media").stdout == """
        tank, in media/, from 2024-03-01 to 2024-03-02
          kind       bytes   about  folder
          moved       +100  +100 B
          remainder      0     0 B
          total       +100  +100 B
          Not growth: inbox/ moved to media/new/ on 2024-03-02 (500 B).
          Not growth: media/old/ moved to attic/ on 2024-03-02 (400 B).
          Couldn't read media/private/. Its last known 300 B is still counted.

        """
      expect run_command("changes tank --in media/new/trip").stdout.lines()[4..] == [
        "  total       +500  +500 B",
        "  Not growth: inbox/ moved to media/new/ on 2024-03-02 (500 B).",
      ]
      expect run_command("changes tank --in media/private/deep").stdout.lines()[4..]
        == ["  Couldn't read media/private/. Its last known 300 B is still counted."]
      expect run_command("changes tank --in media/kept").stdout.lines().size == 4
    },
  )
}

test "a folder is refused for the days on which it had no history of its own" with scenarios {
  with_nights(
    march(1),
    5,
    "500G",
    night => {
      docs = (1 << 20) + 100 * min(1 + night, 3) + only_if(night >= 4, gib)
      "{80 * gib} films/a.mkv, {docs} docs/report, {1 << 20} notes/todo"
    },
    () => {
      expect_refusal("changes tank --in notes", "too little is remembered about notes/ on tank")
      expect_refusal(
        "changes tank --in docs --days 4",
        "too little is remembered about docs/ on tank before 2024-03-03. Try --days 3",
      )
      expect run_command("changes tank --in docs --days 3").stdout == """
        tank, in docs/, from 2024-03-03 to 2024-03-06
          kind                bytes     about  folder
          jump       +1,073,741,824  +1.0 GiB  docs/   on 2024-03-05
          remainder               0       0 B
          total      +1,073,741,824  +1.0 GiB

        """
    },
  )
}

test "a dump on each month's last day is foreseen" with scenarios {
  with_nights(
    march(1),
    112,
    "120G",
    night => {
      is_last_day = days.date(march(night + 2)).day == 1
      "{80 * gib} films/a, {only_if(night >= 95, 20 * gib)} films/b"
        + if is_last_day { ", {30 * gib} dump/x" } else { "" }
    },
    () => {
      expect run_command("--date 2024-06-21 report") == CommandResult {
        exit_code: 1,
        stdout: """
          tank will NOT last until 2024-07-12.
            100.0 GiB of 120.0 GiB was in use on 2024-06-21.
            Its highest peak while you're away is expected to be 130.0 GiB.
            Its peaks reach capacity on 2024-06-30.
            What's added by 2024-06-30:
              +30.0 GiB  dump/  fills and clears 30.0 GiB every month

          """,
      }
    },
  )
}

test "a cleanup on each month's first Sunday is expected to take five weeks at times"
    with scenarios {
  with_nights(
    march(1),
    112,
    "130G",
    night => {
      cleared = [2, 37, 65, 93].last_where(sunday => sunday <= night) else -1
      "{90 * gib} films/a, {only_if(night >= 70, 10 * gib)} films/b, {(night - cleared) * gib} backups/f"
    },
    () => {
      expect run_command("--date 2024-06-21 report") == CommandResult {
        exit_code: 1,
        stdout: """
          tank will NOT last until 2024-07-12.
            119.0 GiB of 130.0 GiB was in use on 2024-06-21.
            Its highest peak while you're away is expected to be 134.0 GiB.
            Its peaks reach capacity on 2024-07-02.
            What's added by 2024-07-02:
              +11.0 GiB  backups/  fills and clears 34.0 GiB every month

          """,
      }
    },
  )
}

test "a nightly backup is the one that's named, though its original is edited" with scenarios {
  with_nights(
    march(1),
    13,
    "750G",
    night => {
      backups = List.filled_by(night + 1, at => {
        folder = "backups/{days.date(march(at))}"
        "{10 * gib} {folder}/big.db, {999 + at} {folder}/notes.txt"
      })

      "{500 * gib} films/a.mkv, {10 * gib} docs/big.db, {1000 + night} docs/notes.txt, "
        + backups.join(", ")
    },
    () => {
      printed = run_command("--date 2024-03-14 report").stdout
      expect printed.contains("+100.0 GiB  backups/   +10.0 GiB a day")
        and not printed.contains("docs/")
      expect run_command("--date 2024-03-14 plan tank --pause docs").exit_code == 1
      expect run_command("--date 2024-03-14 plan tank --pause backups").exit_code == 0
    },
  )
}

test "of two cameras with the same file names, the one that keeps everything is named"
    with scenarios {
  with_nights(
    march(1),
    13,
    "900G",
    night => {
      var entries = "{500 * gib} films/a.mkv"
      for day in -6..=night {
        file = "{days.date(march(1 + day))}/video.mp4"
        entries.add(", {10 * gib + ((day + 5) << 20)} yard/{file}")
        if day >= night - 6 { entries.add(", {10 * gib + ((day + 10) << 20)} door/{file}") }
      }

      entries
    },
    () => {
      printed = run_command("--date 2024-03-14 report").stdout
      expect printed.contains("  yard/  ") and not printed.contains("door/")
      expect run_command("--date 2024-03-14 plan tank --pause door").exit_code == 1
      expect run_command("--date 2024-03-14 plan tank --pause yard").exit_code == 0
    },
  )
}

test "a camera is named for its growth, though two clips were moved into it" with scenarios {
  with_nights(
    march(1),
    29,
    "750G",
    night => {
      var entries = "{500 * gib} films/a.mkv, {(night + 10) * 5 * gib} cam/video, "
        + "{(night + 10) * (100 << 20)} dl/log"
      for at, (bytes, deleted_on) in [(10, 5), (40, 16), (150, 24)] {
        if night < deleted_on { entries.add(", {bytes * gib} cam/old{at}/x{at}.mp4") }
      }

      for at, moved_on in [8, 19] {
        entries.add(", {gib} {if night < moved_on { "dl" } else { "cam" }}/clip{at}/c{at}.mp4")
      }

      entries
    },
    () => {
      printed = run_command("--date 2024-03-30 report").stdout
      expect printed.contains("  cam/       +5.0 GiB a day") and not printed.contains("dl/")
      advice = run_command("--date 2024-03-30 plan tank").stdout
      expect advice.contains("Pause cam/.") and not advice.contains("dl/")
      expect run_command("--date 2024-03-30 plan tank --pause dl").exit_code == 1
    },
  )
}

test "a folder that's moved out of sight isn't taken for a small lookalike" with scenarios {
  with_nights(
    march(1),
    1,
    "1T",
    night => {
      "{gib} other/c, 1024 other/inbox/a.mkv, "
        + if night == 0 { "{50 * gib} inbox/a.mkv, {10 * gib} private/b" } else { "? private" }
    },
    () => {
      expect run_command("--date 2024-03-02 changes tank") == CommandResult {
        stdout: """
          tank, from 2024-03-01 to 2024-03-02
            kind       bytes  about  folder
            remainder      0    0 B
            total          0    0 B
            Not growth: inbox/ may have moved to private/inbox/ on 2024-03-02 (50.0 GiB).
            Couldn't read private/. Its last known 60.0 GiB is still counted.

          """,
      }
    },
  )
}

test "a deletion doesn't change which folder a cycle belongs to" with scenarios {
  with_nights(
    january_2025,
    85,
    "1100G",
    night => {
      date = days.date(january_2025 + night)
      "{5 * gib * (1 + (date.weekday() + 1) % 7)} backups/b, {4 * gib * date.day} snap/s, "
        + "{800 * gib} films/a, {(200 - only_if(night == 85, 60)) * gib} films/b"
    },
    () => {
      outcome = run_command("--date 2025-03-27 report")
      expect outcome.exit_code == 0 and not outcome.stdout.contains("(elsewhere)")
      expect outcome.stdout.contains("  backups/  fills and clears 30.0 GiB every 7 days")
      expect run_command("--date 2025-03-27 plan tank --spare {13 * gib - 1}").stdout.lines().size
        == 2
      expect run_command("--date 2025-03-27 plan tank --spare 13G").stdout.contains("Free 1 B.")
    },
  )
}

test "a folder isn't said to have gone uncleared since before its last cleanup" with scenarios {
  with_nights(
    january_2025,
    35,
    "130G",
    night => {
      emptied = [5, 14, 20, 32].last_where(cleanup => cleanup <= night) else 0
      "{100 * gib} films/a.mkv, {2 * gib * (night - emptied)} downloads/d"
    },
    () => {
      printed = run_command("--date 2025-02-05 report").stdout
      expect printed.contains("downloads/  +2.0 GiB a day, not cleared since 2025-02-02\n")
    },
  )
}

test "a folder's total is its change in size, with a row for what moved" with scenarios {
  with_nights(
    march(1),
    30,
    "1T",
    night => {
      episodes = List.filled_by(night + 1, at => {
        "{5 * gib} {if at == night { "dl" } else { "media/tv" }}/show{at}/episode{at}.mkv"
      })

      "{500 * gib} films/a.mkv, {20 * gib} media/music/all.flac, {episodes.join(", ")}"
    },
    () => {
      expect run_command("changes tank --in media --top 0").stdout.lines()[..5] == [
        "tank, in media/, from 2024-03-01 to 2024-03-31",
        "  kind                  bytes       about  folder",
        "  moved      +161,061,273,600  +150.0 GiB",
        "  remainder                 0         0 B",
        "  total      +161,061,273,600  +150.0 GiB",
      ]
    },
  )
}

// One folder leaves media/ on the night that ten larger ones are renamed.
fn crowded_night(night: Int) -> Text {
  (letter, place) = if night == 0 { ("d", "media") } else { ("e", "old") }
  renamed = List.filled_by(10, at => "{(20 + at) * gib} a/{letter}{at}/f{at}")
  "{renamed.join(", ")}, {10 * gib} {place}/x/x.mkv, {10 * gib} media/y/y.mkv"
}

test "a move counts in a folder's total, though there was no room to note it" with scenarios {
  with_nights(march(1), 1, "1T", crowded_night, () => {
    expect run_command("changes tank --in media").stdout == """
      tank, in media/, from 2024-03-01 to 2024-03-02
        kind                 bytes      about  folder
        moved      -10,737,418,240  -10.0 GiB
        remainder                0        0 B
        total      -10,737,418,240  -10.0 GiB
        Other moves aren't listed.

      """
    expect run_command("changes tank --in media/y").stdout.lines().size == 4
  })
}

test "a copy, two cameras and a move are each shown in their own folder" with scenarios {
  with_nights(
    march(1),
    1,
    "1T",
    night => {
      photos = List.filled_by(5, at => "{20 * gib} photos/{at}.jpg").join(", ")
      "{500 * gib} films/a.mkv, {photos}, {11 * gib} old/notes.txt, "
        + "10746855424 door/2024-03-01/video.mp4, 10758389760 yard/2024-02-29/video.mp4, "
        + "10768875520 yard/2024-03-01/video.mp4, "
        + if night == 0 {
          "10740563968 door/2024-02-29/video.mp4, {12 * gib} media/x/x.mkv, {15 * gib} media/y/y.mkv"
        } else {
          "{photos.replace("photos/", "copy/")}, {64 << 20} photos/new.jpg, "
            + "10747904000 door/2024-03-02/video.mp4, 10742661120 yard/2024-03-02/video.mp4, "
            + "{12 * gib} old/x/x.mkv, {17 * gib} media/y/y.mkv"
        }
    },
    () => {
      expect run_command("changes tank --in photos").stdout == """
        tank, in photos/, from 2024-03-01 to 2024-03-02
          kind             bytes      about  folder
          steady     +67,108,864  +64.0 MiB  photos/  +64.0 MiB a day
          remainder            0        0 B
          total      +67,108,864  +64.0 MiB

        """
      expect run_command("changes tank --in yard").stdout == """
        tank, in yard/, from 2024-03-01 to 2024-03-02
          kind                 bytes      about  folder
          steady     +10,742,661,120  +10.0 GiB  yard/2024-03-02/  +10.0 GiB a day
          remainder                0        0 B
          total      +10,742,661,120  +10.0 GiB

        """
      expect run_command("changes tank --in media --top 1").stdout == """
        tank, in media/, from 2024-03-01 to 2024-03-02
          kind                 bytes      about  folder
          steady      +2,147,483,648   +2.0 GiB  media/y/  +2.0 GiB a day
          moved      -12,884,901,888  -12.0 GiB
          remainder                0        0 B
          total      -10,737,418,240  -10.0 GiB
          Not growth: media/x/ moved to old/x/ on 2024-03-02 (12.0 GiB).

        """
    },
  )
}

// An earlier version saved these four nights. On the second, media/x/ left amid ten larger moves.
// On the fourth, 400 bytes came in. media/cam/ gains 10 a night.
const without_ledger =
  "98f28c8982f31feeeb624474616e6b84e75e2ea191a5aecb018606072107b368767b3cd72ce181b5b560608161"
    + "466078244566696c6d7300496d656469612f63616d004161004000456d656469610044612f65390044612f6538"
    + "0044612f65370044612f65360044612f65350044612f65340044612f65330044612f65320044612f6531004461"
    + "2f653000436f6c6400456f6c642f7800476d656469612f7900ae02ed82b1c9834414f9acb5b5a102f4a6b5b51b"
    + "56740d551988131f8c04508804768e511988134566696c6d73834414f9acb5b5a102f4a6b5b51b466e144b1906"
    + "041f32c66367b7cbf060190604496d656469612f63616d834414f9acb5b5a102f4a6b5b51baffa603c198d031f"
    + "47ae5a22410a9a4e198d0344612f6539834414f9acb5b5a102f4a6b5b51b02443726198c031fe9d20ff46605ad"
    + "6b198c0344612f6538834414f9acb5b5a102f4a6b5b51bfa6c51c0198b031fa98ae941d1a3454e198b0344612f"
    + "6537834414f9acb5b5a102f4a6b5b51ba05815ac198a031f426637fb84c0b59e198a0344612f6536834414f9ac"
    + "b5b5a102f4a6b5b51bef928fff1989031fdf4741d9c687dee119890344612f6535834414f9acb5b5a102f4a6b5"
    + "b51b0ca561071988031f31d9de67689b5eda19880344612f6534834414f9acb5b5a102f4a6b5b51b0511757019"
    + "87031fa2933ad9c0f4d97519870344612f6533834414f9acb5b5a102f4a6b5b51bb3f7a97c1986031f819e69b0"
    + "6048f5c119860344612f6532834414f9acb5b5a102f4a6b5b51b8832aa321985031f4b806727dcce7830198503"
    + "44612f6531834414f9acb5b5a102f4a6b5b51b78b290f31984031f35bf4e79b9f13f9c19840344612f65308344"
    + "14f9acb5b5a102f4a6b5b51b37a833b01990011f65548617046d7060199001476d656469612f79834414f9acb5"
    + "b5a102f4a6b5b51bea30c42e192c011fbcfaf64e1be148fa192c01456f6c642f78001a000010837aadecd022eb"
    + "6078244566696c6d7382b01a63ec6060496d656469612f63616d82b01a63ec606619484d0a19494d0a194a4d0a"
    + "416182b01a63ec60604082b01a63ec6060456d6564696182b01a63ec606044612f653982b01a63ec606044612f"
    + "653882b01a63ec606044612f653782b01a63ec606044612f653682b01a63ec606044612f653582b01a63ec6060"
    + "44612f653482b01a63ec606044612f653382b01a63ec606044612f653282b01a63ec606044612f653182b01a63"
    + "ec606044612f653082b01a63ec6060436f6c6482b01a63ec6060456f6c642f7882b01a63ec6060476d65646961"
    + "2f7982b01a63ec6060a404c8043407288eb2c519813d60e019474d198b3daa04610ab815b5b555e744612f6539"
    + "44612f6439198d030144612f653844612f6438198c030144612f653744612f6437198b030144612f653644612f"
    + "6436198a030144612f653544612f64351989030144612f653444612f64341988030144612f653344612f643319"
    + "87030144612f653244612f64321986030144612f653144612f64311985030144612f653044612f643019840301"
    + "e019484d19953d60e019494d199f3da104610ab815b5b555e7476d656469612f7944646c2f7919900101e0194a"
    + "4d1a00004081f31f61b202027a5b91e019474de019474de019474de019474de019474de019474de019474de019"
    + "474de019474de019474de019474de019474de019474de019474de019474de019474de019474de019474d"

test "nights from an earlier version are answered for if their notes show what moved"
    with scenarios {
  with_tool(() => {
    write_file(state_file, codec.from_hex(without_ledger) else panic("it's hex"))
    expect run_command("changes tank").stdout.starts_with("tank, from 2024-03-01 to 2024-03-04\n")
    expect_refusal(
      "changes tank --in media",
      "too little is remembered about media/ on tank before 2024-03-02. Try --days 2",
    )
    printed = run_command("changes tank --in media --days 2").stdout
    expect printed_bytes(printed, ["moved"]).sum() == 400
      and printed_bytes(printed, ["total"]).sum() == 420

    record_on(march(5), "5000\tfilms/a\n1040\tmedia/cam/v\n400\tseen/y/y\n", "")
    expect run_command("changes tank").stdout.starts_with("tank, from 2024-03-01 to 2024-03-05\n")
    expect run_command("changes tank --in media").exit_code == 2
    later = run_command("changes tank --in media --days 3").stdout
    expect not later.contains("  moved  ") and printed_bytes(later, ["total"]).sum() == 30
  })
}

test "what a folder had gained before it moved is growth where it was, and not where it went"
    with scenarios {
  with_nights(
    march(1),
    19,
    "500G",
    night => {
      "900 home/notes, 800 video/old, {1010 + 10 * night} {if night < 12 { "home" } else { "video" }}/cam/x"
    },
    () => {
      (folder, grown, moved) =
        each(("home", 110, -1120), ("video", 80, 1120), ("video/cam", 80, 1120))
      printed = run_command("changes tank --in {folder}").stdout
      expect printed_bytes(printed, ["steady"]).sum() == grown
        and printed_bytes(printed, ["moved"]).sum() == moved
      expect printed_bytes(printed, ["total"]).sum() == grown + moved
    },
  )
}

test "a folder that's moved within the one that's asked about keeps its one row" with scenarios {
  with_nights(
    march(1),
    19,
    "500G",
    night => "{1010 + 10 * night} home/{if night < 12 { "cam" } else { "door" }}/x",
    () => {
      expect run_command("changes tank --in home").stdout.lines()[2..5] == [
        "  steady      +190  +190 B  home/door/  +10 B a day",
        "  remainder      0     0 B",
        "  total       +190  +190 B",
      ]
    },
  )
}

test "a move of a folder that's too small to remember counts, and is said to have no note"
    with scenarios {
  with_nights(
    march(1),
    1,
    "500G",
    night => {
      "{80 * gib} films/a, {80 * gib} media/b, 700 {if night == 0 { "films" } else { "media" }}/subs/c"
    },
    () => {
      printed = run_command("changes tank --in media").stdout
      expect printed_bytes(printed, ["moved"]).sum() == 700
        and printed_bytes(printed, ["total"]).sum() == 700
      expect printed.ends_with("  Other moves aren't listed.\n")
    },
  )
}

test "a folder that's filled by many small moves is answered for from before it had a history"
    with scenarios {
  with_nights(
    march(1),
    8,
    "500G",
    night => {
      clips = List.filled_by(
        240,
        at => "{20 << 20} {if at < 30 * night { "media" } else { "dl" }}/{at}/{at}.mp4",
      )
      "{200 * gib} films/a, 9000000 media/index, 9000000 dl/index, {clips.join(", ")}"
    },
    () => {
      printed = run_command("changes tank --in media").stdout
      expect printed_bytes(printed, ["moved"]).sum() == 4800 << 20
        and printed_bytes(printed, ["total"]).sum() == 4800 << 20
    },
  )
}

test "a night can be recorded twice, beside another disk that's then forgotten" with scenarios {
  usb = """
    usb may or may not last until 2024-03-23: it has 2 of the 8 nights needed.
      6.0 GiB of 100.0 GiB was in use on 2024-03-02.
      Its highest peak while you're away is expected to be 27.0 GiB.
      Its peaks reach capacity on 2024-06-04.
      What's added by 2024-06-04:
        +94.0 GiB  music/  +1.0 GiB a day

    """
  tank = """
    tank will NOT last until 2024-03-23.
      100.0 GiB of 100.0 GiB was in use on 2024-03-02.
      It's already full.

    """

  with_no_disks(() => {
    for (day, music, options) in [(1, 1, "--capacity 100G"), (2, 9, ""), (2, 2, "")] {
      entries = "{4 * gib}\tfilms/a\nb.mkv\u{0}{music * gib}\tmusic/c.flac\u{0}"
      expect run_command("--date 2024-03-0{day} record usb --null {options}", input: entries)
        == CommandResult {}
    }

    expect_refusal(
      "--date 2024-03-02 record usb",
      "entry 2 of the listing: expected a size in bytes, a tab and a path",
      input: "12\tmusic/c.flac\nno size here\n",
    )
    record_on(march(2), "{100 * gib}\tfilms/a.mkv\n", "--free 0")
    expect run_command("--date 2024-03-02 report")
      == CommandResult { exit_code: 1, stdout: "{tank}\n{usb}" }
    expect run_command("--date 2024-03-02 forget tank") == CommandResult {}
    expect run_command("--date 2024-03-02 report") == CommandResult { exit_code: 3, stdout: usb }
  })
}
