// `changes`, for a whole disk.
import server/scenarios { CommandResult, run_command }
import ../main { expect_refusal, march, record_on, with_nights, with_no_disks, with_tool }
import ../samples { gib }

test "changes are printed for each disk" with scenarios {
  with_tool(() => {
    _ = run_command("record tank --date 2020-01-02", input: "?\ta\n50\tb\u{1b}/y\n")
    expect run_command("changes") == CommandResult {
      stdout: """
        tank, from 2020-01-01 to 2020-01-02
          kind       bytes  about  folder
          steady       +50  +50 B  b\u{fffd}/     +50 B a day
          remainder      0    0 B
          total        +50  +50 B
          Couldn't read a/. Its last known 100 B is still counted.

        """,
    }

    expect_refusal("changes usb", "there's no disk named usb")
  })
}

test "changes aren't shown as of a day before the latest night" with scenarios {
  with_tool(() => {
    _ = run_command("record tank large --date 2020-01-05")
    expect_refusal("changes --date 2020-01-03", "tank already has a later night, 2020-01-05")
  })
}

test "a folder that's moved into one that turns unreadable isn't shown as freed" with scenarios {
  with_no_disks(() => {
    first = "{50 * gib}\tinbox/a.mkv\n{10 * gib}\tprivate/b\n{gib}\tother/c\n"
    record_on(march(1), first, "--capacity 100G")
    record_on(march(2), "?\tprivate\n{gib}\tother/c\n", "")
    expect run_command("--date 2024-03-02 changes") == CommandResult {
      stdout: """
        tank, from 2024-03-01 to 2024-03-02
          kind       bytes  about  folder
          remainder      0    0 B
          total          0    0 B
          Not growth: inbox/ may have moved to private/inbox/ on 2024-03-02 (50.0 GiB).
          Couldn't read private/. Its last known 60.0 GiB is still counted.

        """,
    }
  })
}

test "a folder that's moved out of sight isn't taken for a small lookalike" with scenarios {
  with_nights(
    march(1),
    1,
    "1T",
    night => {
      "{gib} other/c, 1024 other/inbox/a.mkv, "
        + if night == 0 { "{50 * gib} inbox/a.mkv, {10 * gib} private/b" } else { "? private" }
    },
    () => {
      expect run_command("--date 2024-03-02 changes tank") == CommandResult {
        stdout: """
          tank, from 2024-03-01 to 2024-03-02
            kind       bytes  about  folder
            remainder      0    0 B
            total          0    0 B
            Not growth: inbox/ may have moved to private/inbox/ on 2024-03-02 (50.0 GiB).
            Couldn't read private/. Its last known 60.0 GiB is still counted.

          """,
      }
    },
  )
}
