// `report`: its verdict, the free room, and cleanups and cycles.
import server/scenarios { CommandResult, run_command }
import ../days
import ../main {
  expect_refusal, january_2025, march, record_on, run_on, with_nights, with_no_disks, with_tool,
}
import ../samples { gib, only_if }

test "the report gives a verdict, in words and as its exit code" with scenarios {
  with_tool(() => {
    expect run_command("report --date 2020-01-01") == CommandResult {
      exit_code: 3,
      stdout: """
        tank may or may not last until 2020-01-22: it has 1 of the 8 nights needed.
          100 B of 1.0 KiB was in use on 2020-01-01.

        """,
    }

    for day in 2..=8 {
      _ = run_command("record tank --date 2020-01-0{day}", input: "{50 + 50 * day}\ta/x")
    }

    expect run_command("report --date 2020-01-08") == CommandResult {
      exit_code: 1,
      stdout: """
        tank will NOT last until 2020-01-29.
          450 B of 1.0 KiB was in use on 2020-01-08.
          Its highest peak while you're away is expected to be 1.5 KiB.
          Its peaks reach capacity on 2020-01-20.
          What's added by 2020-01-20:
            +600 B  a/  +50 B a day

        """,
    }

    short_trip = run_command("report tank --date 2020-01-08 --days 11")
    expect short_trip.exit_code == 0
      and short_trip.stdout.starts_with("tank will last until 2020-01-19.")
    expect_refusal("report --date 2020-01-07", "tank already has a later night, 2020-01-08")
    expect_refusal("report --state elsewhere", "no disk has been recorded yet")
  })
}

test "the exit code is that of the worst disk" with scenarios {
  // These are a disk that lasts, one that's full and one that's too new to tell.
  (names, code): (Str, u8) =
    each(("old", 0), ("new old", 3), ("full new old", 1), ("old full", 1), ("new full", 1))
  with_no_disks(() => {
    for name in names.words() {
      options = if name == "full" { "--free 0" } else { "--free 1K" }
      for day in (if name == "new" { 8 } else { 1 })..=8 {
        _ = run_command("--date 2024-03-0{day} record {name} {options}", input: "5\ta/x")
      }
    }

    expect run_command("--date 2024-03-08 report").exit_code == code
  })
}

test "a disk won't last if its free room runs out, though its listing stays put" with scenarios {
  with_no_disks(() => {
    for day in 1..=10 {
      record_on(march(day), "{100 * gib}\tfilms/a.mkv\n", "--free {42 - 2 * day}G")
    }

    expect run_command("--date 2024-03-10 report") == CommandResult {
      exit_code: 1,
      stdout: """
        tank will NOT last until 2024-03-31.
          100.0 GiB of 122.0 GiB was in use on 2024-03-10.
          Its highest peak while you're away is expected to be 142.0 GiB.
          Its peaks reach capacity on 2024-03-21.
          What's added by 2024-03-21:
            +22.0 GiB  (not in the listing)  +2.0 GiB a day

        """,
    }
  })
}

test "lost room is ranked among the folders, and isn't among the changes" with scenarios {
  (trip, exit_code, headline, peak): (Str, u8, Str, Int) = each(
    ("", 1, "will NOT last until 2024-03-25", 167),
    ("--days 11", 3, "may or may not last until 2024-03-15: it has 4 of the 8 nights needed", 137),
    ("--days 12", 1, "will NOT last until 2024-03-16", 140),
  )

  with_no_disks(() => {
    for day in 1..=4 {
      entries = "{100 * gib}\tfilms/a.mkv\n{day * gib}\tcamera/door.mp4\n"
      record_on(march(day), entries, "--free {48 - 3 * day}G")
    }

    expect run_command("--date 2024-03-04 report {trip}") == CommandResult {
      exit_code,
      stdout: """
        tank {headline}.
          104.0 GiB of 140.0 GiB was in use on 2024-03-04.
          Its highest peak while you're away is expected to be {peak}.0 GiB.
          Its peaks reach capacity on 2024-03-16.
          What's added by 2024-03-16:
            +24.0 GiB  (not in the listing)  +2.0 GiB a day
            +12.0 GiB  camera/               +1.0 GiB a day

        """,
    }

    expect run_command("--date 2024-03-04 changes") == CommandResult {
      stdout: """
        tank, from 2024-03-01 to 2024-03-04
          kind                bytes     about  folder
          steady     +3,221,225,472  +3.0 GiB  camera/  +1.0 GiB a day
          remainder               0       0 B
          total      +3,221,225,472  +3.0 GiB

        """,
    }
  })
}

test "a good forecast is doubted if the free room alone would run out" with scenarios {
  with_no_disks(() => {
    // The two gains in the listing are taken for one-time jumps.
    for day in 1..=10 {
      size = 100 + only_if(day >= 3, 2) + only_if(day >= 8, 2)
      record_on(march(day), "{size * gib}\tfilms/a.mkv\n", "--free {42 - 2 * day}G")
    }

    outcome = run_command("--date 2024-03-10 report --days 11")
    expect outcome.exit_code == 3
    expect outcome.stdout.lines()[0]
      == "tank may or may not last until 2024-03-21: "
        + "its free room has been falling fast enough to run out."
    expect run_command("--date 2024-03-10 report --days 10").exit_code == 0
  })
}

test "a new capacity is no growth" with scenarios {
  first_nights = each("--capacity 200G", "--free 100G")
  with_no_disks(() => {
    for day in 1..=10 {
      options: Text = if day <= 3 { first_nights } else { "--capacity {200 - 9 * day}G" }
      record_on(march(day), "{100 * gib}\tfilms/a.mkv\n", options)
    }

    outcome = run_command("--date 2024-03-10 report")
    expect outcome.exit_code == 0 and outcome.stdout.ends_with("within ten years.\n")
  })
}

// A camera gains 2 GiB a day, and is unreadable when the free room is given again ten days later.
fn record_locked_camera() {
  for day in 1..=3 {
    entries = "{100 * gib}\tfilms/a.mkv\n{2 * day * gib}\tcamera/door.mp4\n"
    record_on(march(day), entries, "--free {50 - 2 * day}G")
  }

  record_on(march(13), "{100 * gib}\tfilms/a.mkv\n?\tcamera\n", "--free 24G")
}

test "the free room already allows for what an unreadable folder has taken" with scenarios {
  (trip, exit_code, headline, peak): (Str, u8, Str, Int) = each(
    ("", 1, "will NOT last until 2024-04-03", 148),
    ("--days 11", 3, "may or may not last until 2024-03-24: it has 4 of the 8 nights needed", 128),
  )

  with_no_disks(() => {
    record_locked_camera()
    expect run_command("--date 2024-03-13 report {trip}") == CommandResult {
      exit_code,
      stdout: """
        tank {headline}.
          106.0 GiB of 130.0 GiB was in use on 2024-03-13.
          Its highest peak while you're away is expected to be {peak}.0 GiB.
          Its peaks reach capacity on 2024-03-25.
          What's added by 2024-03-25:
            +24.0 GiB  camera/  +2.0 GiB a day
          Couldn't read camera/. Its last known 6.0 GiB is still counted.

        """,
    }
  })
}

test "a capacity doesn't allow for it, even one that equals what --free gave" with scenarios {
  day = each(13, 14)
  with_no_disks(() => {
    record_locked_camera()
    record_on(march(day), "{100 * gib}\tfilms/a.mkv\n?\tcamera\n", "--capacity 130G")
    expect run_command("--date 2024-03-14 report").stdout.contains("capacity on 2024-03-15.")
  })
}

// Each of these folders gains a file of this many GiB a day, and is emptied by hand five times.
fn record_downloads(paces: [(Str, Int)], capacity: Str) {
  var emptied = 0
  for day in 0..=46 {
    if day is 6 | 17 | 21 | 35 | 44 { emptied = day }
    var entries = "{100 * gib}\tfilms/a.mkv\n"
    for (folder, pace) in paces {
      for made in emptied..=day { entries.add("{pace * gib}\t{folder}/{folder}{made}\n") }
    }

    record_on(january_2025 + day, entries, "--capacity {capacity}")
  }
}

test "my own cleanups aren't counted on while I'm away" with scenarios {
  with_no_disks(() => {
    record_downloads([("downloads", 2)], "135G")
    expect run_on(january_2025 + 46, "report") == CommandResult {
      exit_code: 3,
      stdout: """
        tank may or may not last until 2025-03-09: it relies on downloads/ being cleared.
          106.0 GiB of 135.0 GiB was in use on 2025-02-16.
          Its highest peak while you're away is expected to be 133.2 GiB.
          Its peaks reach capacity on 2025-03-21.
          What's added by 2025-03-21:
            +29.1 GiB  downloads/  fills and clears 27.6 GiB at irregular times, and +161.7 MiB a day

        """,
    }

    // It would fill on 2025-03-03.
    expect run_on(january_2025 + 46, "report --days 14").exit_code == 0
    expect run_on(january_2025 + 46, "report --days 15").exit_code == 3
    expect run_on(january_2025 + 50, "report").stdout
      .lines()[0]
      .ends_with("it hasn't been recorded lately.")
  })
}

test "of the folders that need clearing, the one that would add most is named" with scenarios {
  (paces, capacity, name): (List<(Str, Int)>, Str, Str) = each(
    ([("cache", 1), ("downloads", 2)], "160G", "downloads/"),
    ([("tv", 2), ("downloads-old", 2), ("downloads", 2)], "220G", "downloads/"),
  )

  with_no_disks(() => {
    record_downloads(paces, capacity)
    expect run_on(january_2025 + 46, "report").stdout.lines()[0]
      == "tank may or may not last until 2025-03-09: it relies on {name} being cleared."
  })
}

test "nor are irregular cleanups outside the listing counted on" with scenarios {
  with_no_disks(() => {
    var emptied = 0
    for day in 0..=46 {
      if day is 6 | 17 | 21 | 35 | 44 { emptied = day }
      free = 33 - 2 * (day - emptied)
      record_on(january_2025 + day, "{100 * gib}\tfilms/a.mkv\n", "--free {free}G")
    }

    expect run_on(january_2025 + 46, "report").stdout.lines()[0]
      == "tank may or may not last until 2025-03-09: "
        + "it relies on (not in the listing) being cleared."
  })
}

test "a folder isn't said to have gone uncleared since before its last cleanup" with scenarios {
  with_nights(
    january_2025,
    35,
    "130G",
    night => {
      emptied = [5, 14, 20, 32].last_where(cleanup => cleanup <= night) else 0
      "{100 * gib} films/a.mkv, {2 * gib * (night - emptied)} downloads/d"
    },
    () => {
      printed = run_command("--date 2025-02-05 report").stdout
      expect printed.contains("downloads/  +2.0 GiB a day, not cleared since 2025-02-02\n")
    },
  )
}

test "a dump on each month's last day is foreseen" with scenarios {
  with_nights(
    march(1),
    112,
    "120G",
    night => {
      is_last_day = days.date(march(night + 2)).day == 1
      "{80 * gib} films/a, {only_if(night >= 95, 20 * gib)} films/b"
        + if is_last_day { ", {30 * gib} dump/x" } else { "" }
    },
    () => {
      expect run_command("--date 2024-06-21 report") == CommandResult {
        exit_code: 1,
        stdout: """
          tank will NOT last until 2024-07-12.
            100.0 GiB of 120.0 GiB was in use on 2024-06-21.
            Its highest peak while you're away is expected to be 130.0 GiB.
            Its peaks reach capacity on 2024-06-30.
            What's added by 2024-06-30:
              +30.0 GiB  dump/  fills and clears 30.0 GiB every month

          """,
      }
    },
  )
}

test "a cleanup on each month's first Sunday is expected to take five weeks at times"
    with scenarios {
  with_nights(
    march(1),
    112,
    "130G",
    night => {
      cleared = [2, 37, 65, 93].last_where(sunday => sunday <= night) else -1
      "{90 * gib} films/a, {only_if(night >= 70, 10 * gib)} films/b, {(night - cleared) * gib} backups/f"
    },
    () => {
      expect run_command("--date 2024-06-21 report") == CommandResult {
        exit_code: 1,
        stdout: """
          tank will NOT last until 2024-07-12.
            119.0 GiB of 130.0 GiB was in use on 2024-06-21.
            Its highest peak while you're away is expected to be 134.0 GiB.
            Its peaks reach capacity on 2024-07-02.
            What's added by 2024-07-02:
              +11.0 GiB  backups/  fills and clears 34.0 GiB every month

          """,
      }
    },
  )
}
