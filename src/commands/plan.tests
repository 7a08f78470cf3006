// `plan`: its steps and its advice.
import server/scenarios { CommandResult, read_file_bytes, run_command }
import ../main { expect_refusal, march, record_on, state_file, with_no_disks, with_tool }
import ../samples { gib }

test "plan gives report's verdict, always with the peak, and saves nothing" with scenarios {
  with_tool(() => {
    expect run_command("plan tank --date 2020-01-01") == CommandResult {
      exit_code: 3,
      stdout: """
        tank may or may not last until 2020-01-22: it has 1 of the 8 nights needed.
          Its highest peak while you're away is expected to be 100 B.

        """,
    }

    for day in 2..=8 {
      _ = run_command("record tank --date 2020-01-0{day}", input: "{50 + 50 * day}\ta/x")
    }

    before = read_file_bytes(state_file)
    expect run_command("plan tank --date 2020-01-08 --days 12").exit_code == 1
    expect run_command("plan tank --date 2020-01-08 --days 11") == CommandResult {
      stdout: """
        tank will last until 2020-01-19.
          Its highest peak while you're away is expected to be 1000 B.

        """,
    }

    expect read_file_bytes(state_file) == before
    expect_refusal("plan usb", "there's no disk named usb")
    expect_refusal("plan tank --date 2020-01-07", "tank already has a later night, 2020-01-08")
  })
}

// Three folders grow by 3.5 GiB a day, 1 GiB more is lost, and some old films turn unreadable.
fn with_growing_tank(scene: fn()) {
  with_no_disks(() => {
    for at, free in ["59G", "55808M", "50G"] {
      day = at + 1
      entries = "{80 * gib}\tfilms/new/a.mkv\n{10 * gib}\tfilms/old/b.mkv\n"
        + (if day < 3 { "{5 * gib}\tfilms/old/private/c.mkv\n" } else { "?\tfilms/old/private\n" })
        + "{2 * day * gib}\tcamera/door.mp4\n{day * gib}\tlogs/app.log\n{day * gib / 2}\tmail/box\n"
      record_on(march(day), entries, "--free {free}")
    }

    before = read_file_bytes(state_file)
    scene()
    expect read_file_bytes(state_file) == before
  })
}

test "a plan supposes that a folder is paused today" with scenarios {
  with_growing_tank(() => {
    expect run_command("--date 2024-03-05 plan tank --days 10 --pause camera") == CommandResult {
      exit_code: 3,
      stdout: """
        tank may or may not last until 2024-03-15: it has 3 of the 8 nights needed.
          Supposing that camera/ is paused.
          Its highest peak while you're away is expected to be 139.5 GiB.
          Couldn't read films/old/private/. Its last known 5.0 GiB is still counted.

        """,
    }

    expect_refusal(
      "--date 2024-03-03 plan tank --pause film",
      "tank has no folder named film, or it's too small to be remembered",
    )
  })
}

test "a plan lists its deletions, with the bytes that could be read" with scenarios {
  with_growing_tank(() => {
    steps_taken = "--pause logs/ --delete films/old --delete camera/ --pause camera --pause logs"
    expect run_command("--date 2024-03-03 plan tank {steps_taken}") == CommandResult {
      exit_code: 3,
      stdout: """
        tank may or may not last until 2024-03-24: it has 3 of the 8 nights needed.
          Supposing that camera/ is deleted (6.0 GiB).
          Supposing that films/old/ is deleted (10.0 GiB).
          Supposing that logs/ is paused.
          Its highest peak while you're away is expected to be 121.0 GiB.
          Couldn't read films/old/private/. Its last known 5.0 GiB is still counted.

        """,
    }

    expect run_command("--date 2024-03-03 plan tank --delete films/old/private").stdout.lines()[1]
      == "  Supposing that films/old/private/ is deleted (0 B)."
    expect_refusal(
      "--date 2024-03-03 plan tank --delete film",
      "tank has no folder named film, or it's too small to be remembered",
    )
  })
}

test "a plan says how much to free, with room to spare if that's asked for" with scenarios {
  with_tool(() => {
    expect run_command("plan tank --date 2020-01-01 --spare 923").stdout.lines().size == 2
    expect run_command("plan tank --date 2020-01-01 --spare 2K") == CommandResult {
      exit_code: 3,
      stdout: """
        tank may or may not last until 2020-01-22: it has 1 of the 8 nights needed.
          Its highest peak while you're away is expected to be 100 B.
          To make room, do one of these:
            Free 1.1 KiB.

        """,
    }
  })
}

test "a plan advises what to free, or what to pause instead" with scenarios {
  with_growing_tank(() => {
    steps_taken = "--pause logs/ --delete films/old --pause logs"
    expect run_command("--date 2024-03-03 plan tank {steps_taken}") == CommandResult {
      exit_code: 1,
      stdout: """
        tank will NOT last until 2024-03-24.
          Supposing that films/old/ is deleted (10.0 GiB).
          Supposing that logs/ is paused.
          Its highest peak while you're away is expected to be 169.0 GiB.
          To make room, do one of these:
            Free 13.6 GiB.
            Pause camera/.
            Pause mail/ and free 3.1 GiB.
          Couldn't read films/old/private/. Its last known 5.0 GiB is still counted.

        """,
    }

    expect run_command("--date 2024-03-03 plan tank") == CommandResult {
      exit_code: 1,
      stdout: """
        tank will NOT last until 2024-03-24.
          Its highest peak while you're away is expected to be 200.0 GiB.
          To make room, do one of these:
            Free 44.6 GiB.
            Pause camera/ and free 2.6 GiB.
            Pause logs/ and free 23.6 GiB.
            Pause mail/ and free 34.1 GiB.
          Couldn't read films/old/private/. Its last known 5.0 GiB is still counted.

        """,
    }

    with_spare = "--delete camera --pause camera --spare 10G"
    expect run_command("--date 2024-03-03 plan tank {with_spare}") == CommandResult {
      exit_code: 3,
      stdout: """
        tank may or may not last until 2024-03-24: it has 3 of the 8 nights needed.
          Supposing that camera/ is deleted (6.0 GiB).
          Its highest peak while you're away is expected to be 152.0 GiB.
          To make room, do one of these:
            Free 6.6 GiB.
            Pause logs/.
            Pause mail/.
          Couldn't read films/old/private/. Its last known 5.0 GiB is still counted.

        """,
    }
  })
}
