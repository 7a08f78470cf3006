// Which folder `report`, `plan` and `changes` name, when folders are moved, copied or deleted.
import codec
import server/scenarios { CommandResult, run_command, write_file }
import ../days
import ../main {
  january_2025, march, record_on, run_on, state_file, with_nights, with_no_disks, with_tool,
}
import ../samples { gib, only_if }

test "a nightly backup is the one that's named, though its original is edited" with scenarios {
  with_nights(
    march(1),
    13,
    "750G",
    night => {
      backups = List.filled_by(night + 1, at => {
        folder = "backups/{days.date(march(at))}"
        "{10 * gib} {folder}/big.db, {999 + at} {folder}/notes.txt"
      })

      "{500 * gib} films/a.mkv, {10 * gib} docs/big.db, {1000 + night} docs/notes.txt, "
        + backups.join(", ")
    },
    () => {
      printed = run_command("--date 2024-03-14 report").stdout
      expect printed.contains("+100.0 GiB  backups/   +10.0 GiB a day")
        and not printed.contains("docs/")
      expect run_command("--date 2024-03-14 plan tank --pause docs").exit_code == 1
      expect run_command("--date 2024-03-14 plan tank --pause backups").exit_code == 0
    },
  )
}

test "of two cameras with the same file names, the one that keeps everything is named"
    with scenarios {
  with_nights(
    march(1),
    13,
    "900G",
    night => {
      var entries = "{500 * gib} films/a.mkv"
      for day in -6..=night {
        file = "{days.date(march(1 + day))}/video.mp4"
        entries.add(", {10 * gib + ((day + 5) << 20)} yard/{file}")
        if day >= night - 6 { entries.add(", {10 * gib + ((day + 10) << 20)} door/{file}") }
      }

      entries
    },
    () => {
      printed = run_command("--date 2024-03-14 report").stdout
      expect printed.contains("  yard/  ") and not printed.contains("door/")
      expect run_command("--date 2024-03-14 plan tank --pause door").exit_code == 1
      expect run_command("--date 2024-03-14 plan tank --pause yard").exit_code == 0
    },
  )
}

test "a camera is named for its growth, though two clips were moved into it" with scenarios {
  with_nights(
    march(1),
    29,
    "750G",
    night => {
      var entries = "{500 * gib} films/a.mkv, {(night + 10) * 5 * gib} cam/video, "
        + "{(night + 10) * (100 << 20)} dl/log"
      for at, (bytes, deleted_on) in [(10, 5), (40, 16), (150, 24)] {
        if night < deleted_on { entries.add(", {bytes * gib} cam/old{at}/x{at}.mp4") }
      }

      for at, moved_on in [8, 19] {
        entries.add(", {gib} {if night < moved_on { "dl" } else { "cam" }}/clip{at}/c{at}.mp4")
      }

      entries
    },
    () => {
      printed = run_command("--date 2024-03-30 report").stdout
      expect printed.contains("  cam/       +5.0 GiB a day") and not printed.contains("dl/")
      advice = run_command("--date 2024-03-30 plan tank").stdout
      expect advice.contains("Pause cam/.") and not advice.contains("dl/")
      expect run_command("--date 2024-03-30 plan tank --pause dl").exit_code == 1
    },
  )
}

test "a deletion doesn't change which folder a cycle belongs to" with scenarios {
  with_nights(
    january_2025,
    85,
    "1100G",
    night => {
      date = days.date(january_2025 + night)
      "{5 * gib * (1 + (date.weekday() + 1) % 7)} backups/b, {4 * gib * date.day} snap/s, "
        + "{800 * gib} films/a, {(200 - only_if(night == 85, 60)) * gib} films/b"
    },
    () => {
      outcome = run_command("--date 2025-03-27 report")
      expect outcome.exit_code == 0 and not outcome.stdout.contains("(elsewhere)")
      expect outcome.stdout.contains("  backups/  fills and clears 30.0 GiB every 7 days")
      expect run_command("--date 2025-03-27 plan tank --spare {13 * gib - 1}").stdout.lines().size
        == 2
      expect run_command("--date 2025-03-27 plan tank --spare 13G").stdout.contains("Free 1 B.")
    },
  )
}

test "an inbox that's renamed into an archive every week is named" with scenarios {
  with_no_disks(() => {
    for day in 0..=40 {
      var entries = "{100 * gib}\tfilms/a.mkv\n"
      for made in 0..=day {
        week = made / 7 + 1
        folder: Text = if day >= 7 * week - 1 { "archive/week{week}" } else { "inbox" }
        if made % 7 != 6 { entries.add("{2 * gib}\t{folder}/{made}.mkv\n") }
      }

      record_on(january_2025 + day, entries, "--capacity 200G")
    }

    expect run_on(january_2025 + 40, "report") == CommandResult {
      exit_code: 1,
      stdout: """
        tank will NOT last until 2025-03-03.
          172.0 GiB of 200.0 GiB was in use on 2025-02-10.
          Its highest peak while you're away is expected to be 208.0 GiB.
          Its peaks reach capacity on 2025-02-27.
          What's added by 2025-02-27:
            +28.0 GiB  inbox/  +1.7 GiB a day

        """,
    }

    expect run_on(january_2025 + 40, "changes") == CommandResult {
      stdout: """
        tank, from 2025-01-11 to 2025-02-10
          kind                 bytes      about  folder
          steady     +55,834,574,848  +52.0 GiB  inbox/  +1.7 GiB a day
          remainder                0        0 B
          total      +55,834,574,848  +52.0 GiB
          Not growth: inbox/ moved to archive/week2/ on 2025-01-14 (12.0 GiB).
          Not growth: inbox/ moved to archive/week3/ on 2025-01-21 (12.0 GiB).
          Not growth: inbox/ moved to archive/week4/ on 2025-01-28 (12.0 GiB).
          Not growth: inbox/ moved to archive/week5/ on 2025-02-04 (12.0 GiB).

        """,
    }
  })
}

type Nights = Int where 8 <= it <= 24
type LongEnough = Int where 3 <= it <= 12
type Absence = Int where 1 <= it <= 3

// An inbox gains a file on each of some nights, is renamed, and is made again some nights later.
data Filing {
  filling: LongEnough,
  absence: Absence,
  has_subfolders: Bool,
  is_filled_as_it_moves: Bool,
}

fn Filing.length(self) -> Int { @filling + @absence }

fn Filing.entries(self, day: Int, inbox: Str, archive: Str) -> Text {
  var entries = ""
  for made in 0..=day {
    (round, phase) = (made / @length(), made % @length())
    if phase >= @filling + only_if(@is_filled_as_it_moves, 1) { continue }
    is_filed = day >= round * @length() + @filling
    folder: Text = if is_filed { "{archive}{round}" } else { inbox }
    entries.add("{gib}\t{folder}{if @has_subfolders { "/{made}" } else { "" }}/{made}.mkv\n")
  }

  entries
}

test "once a renamed folder has come back, its growth is charged to it alone" (
  filing: Filing,
  since: Nights,
  is_beside_archive: Bool,
) with scenarios {
  (inbox, archive) = if is_beside_archive { ("mail/new", "mail/old") } else { ("inbox", "old/") }
  today = filing.length() + since - 8
  with_no_disks(() => {
    for day in 0..=today {
      entries = "{100 * gib}\tfilms/a.mkv\n" + filing.entries(day, inbox, archive)
      record_on(january_2025 + day, entries, "--capacity 200G")
    }

    printed =
      run_on(january_2025 + today, "report").stdout + run_on(january_2025 + today, "changes").stdout
    rows = printed.lines().filter(line => line.contains(" a day") or line.contains("  jump "))
    expect rows.size >= 2 and rows.all(row => row.contains("  {inbox}/"))
  })
}

// An earlier version saved this, after an inbox had taken its history into three archives.
const scattered_history =
  "25299b2e82f31feeeb624474616e6b832ea191a5aecb8606072107b368767b3cd72ce181b5b56060816146606e"
    + "4566696c6d730049617263686976652f3000400047617263686976650049617263686976652f32004961726368"
    + "6976652f310045696e626f7800a502ed82b1c9834414f9acb5b5a102f4a6b5b51b56740d5518641fdd86156a6f"
    + "1fd1b818644566696c6d73834414f9acb5b5a302f4a6b5b51b3463430c141bb24c4548141bb2c8ecb6141f577e"
    + "8ca176cecb21183c49617263686976652f30834414f9acb5b5a302f4a6b5b51b6fe6e706141bf351571c141b36"
    + "afd96d141f708051ffefd70b59183c49617263686976652f31834414f9acb5b5a302f4a6b5b51b53cb6e1d141b"
    + "956a9144141b25f0fc68141f2666c90c048ae6e5183c49617263686976652f32834414f9acb5b5a102f4a6b5b5"
    + "1baf8935d4141f826d7d2b752dd39b1445696e626f780019e803837aadecd022eb606e4566696c6d7382b01a63"
    + "ec606049617263686976652f3082b01a63ec6064197a4e14197b4e144082b01a63ec6060476172636869766582"
    + "b01a63ec606049617263686976652f3282b01a63ec606c197d4e14197e4e14197f4e1419814e1419824e141983"
    + "4e1449617263686976652f3182b01a63ec606045696e626f7882b01a63ec606219854e14ad04c8043407288eb2"
    + "c5187860e019794e188c60e0197a4e18a060e0197b4e18a0a104610ab815b5b555e749617263686976652f3045"
    + "696e626f78183c01e0197c4e18b460e0197d4e18c860e0197e4e18dc60e0197f4e18dca104610ab815b5b555e7"
    + "49617263686976652f3145696e626f78183c01e019804e18f060e019814e19040160e019824e19180160e01983"
    + "4e191801a104610ab815b5b555e749617263686976652f3245696e626f78183c01e019844e192c0160e019854e"
    + "1a000040"

test "an inbox is named in nights that were saved before that was so" with scenarios {
  with_tool(() => {
    write_file(state_file, codec.from_hex(scattered_history) else panic("it's hex"))
    expect run_on(january_2025 + 12, "report").stdout.contains("  inbox/  +15 B a day")
  })
}
