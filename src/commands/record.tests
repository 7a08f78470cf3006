// `record` and `forget`, which are the commands that change the state.
import server/scenarios { CommandResult, read_file_bytes, run_command, write_file }
import ../main { expect_refusal, march, record_on, state_file, with_no_disks, with_tool }
import ../samples { gib }

test "a bad listing is refused, and leaves the state as it was" with scenarios {
  with_tool(() => {
    expect_refusal(
      "record tank",
      "entry 2 of the listing: expected a size in bytes, a tab and a path",
      input: "1\ta\nb\n",
    )
    expect_refusal(
      "record tank",
      "entry 1 of the listing: it has a NUL byte. If entries end with one, give --null",
      input: "1\ta\u{0}2\tb\u{0}",
    )
    expect_refusal("record tank", "the listing is empty. Is the disk mounted?")
    expect_refusal("record tank x", "\"x\": no such file or folder")
    expect_refusal(
      "record tank",
      "the sizes add up to more than 8 PiB",
      input: "?\ta\n9007199254740992\tb\n",
    )
  })
}

test "a bad command is refused, and leaves the state as it was" with scenarios {
  with_tool(() => {
    expect_refusal("record usb small", "usb is a new disk, so it needs --capacity or --free")
    expect_refusal(
      "record tank small --date 2019-12-31",
      "tank already has a later night, 2020-01-01",
    )
    expect_refusal("record tank small --date 2999-01-01", "2999-01-01 is in the future")
    expect_refusal("record tank small --free 8P", "the sizes add up to more than 8 PiB")
    expect_refusal("forget usb", "there's no disk named usb")
  })
}

test "the limit is remembered, and one that can't be met is refused" with scenarios {
  many = List.filled_by(200, at => "1000\tfolder{at}/file{at}\n").join("")
  with_tool(() => {
    expect run_command("record tank small --limit 1K") == CommandResult {}
    expect run_command("record tank", input: many) == CommandResult {}
    before = read_file_bytes(state_file)
    expect before is some(saved) and saved.size <= 1024

    outcome = run_command("record tank small --limit 10")
    expect outcome.exit_code == 2 and outcome.stderr.ends_with("Give a higher --limit\n")
    expect read_file_bytes(state_file) == before
  })
}

test "a drive that's sold as 4 TB is full when it holds that much" with scenarios {
  with_no_disks(() => {
    arguments = "--date 2024-03-01 record usb --capacity 4TB"
    expect run_command(arguments, input: "4000000000000\tfilms/a.mkv\n") == CommandResult {}
    expect run_command("--date 2024-03-01 report") == CommandResult {
      exit_code: 1,
      stdout: """
        usb will NOT last until 2024-03-22.
          3.6 TiB of 3.6 TiB was in use on 2024-03-01.
          It's already full.

        """,
    }
  })
}

test "a damaged state isn't overwritten" with scenarios {
  with_tool(() => {
    write_file(state_file, "rubbish")
    expect_refusal("record tank small --free 1K", "the saved state is damaged")
  })
}

test "a disk can be forgotten" with scenarios {
  with_tool(() => {
    expect run_command("forget tank") == CommandResult {}
    expect_refusal("forget tank", "there's no disk named tank")
  })
}

test "a night can be recorded twice, beside another disk that's then forgotten" with scenarios {
  usb = """
    usb may or may not last until 2024-03-23: it has 2 of the 8 nights needed.
      6.0 GiB of 100.0 GiB was in use on 2024-03-02.
      Its highest peak while you're away is expected to be 27.0 GiB.
      Its peaks reach capacity on 2024-06-04.
      What's added by 2024-06-04:
        +94.0 GiB  music/  +1.0 GiB a day

    """
  tank = """
    tank will NOT last until 2024-03-23.
      100.0 GiB of 100.0 GiB was in use on 2024-03-02.
      It's already full.

    """

  with_no_disks(() => {
    for (day, music, options) in [(1, 1, "--capacity 100G"), (2, 9, ""), (2, 2, "")] {
      entries = "{4 * gib}\tfilms/a\nb.mkv\u{0}{music * gib}\tmusic/c.flac\u{0}"
      expect run_command("--date 2024-03-0{day} record usb --null {options}", input: entries)
        == CommandResult {}
    }

    expect_refusal(
      "--date 2024-03-02 record usb",
      "entry 2 of the listing: expected a size in bytes, a tab and a path",
      input: "12\tmusic/c.flac\nno size here\n",
    )
    record_on(march(2), "{100 * gib}\tfilms/a.mkv\n", "--free 0")
    expect run_command("--date 2024-03-02 report")
      == CommandResult { exit_code: 1, stdout: "{tank}\n{usb}" }
    expect run_command("--date 2024-03-02 forget tank") == CommandResult {}
    expect run_command("--date 2024-03-02 report") == CommandResult { exit_code: 3, stdout: usb }
  })
}

test "two commands at once act as if one ran after the other" with scenarios {
  second = each("record usb small --free 1K", "record tank small", "forget tank", "changes")
  with_tool(() => scenarios.check_concurrent("record tank large", second))
}

test "after a kill, a power cut or a disk fault, the state is the old or the new" with scenarios {
  with_tool(() => scenarios.check_all_or_nothing("record tank large --date 2020-01-02", reads: [
    "changes",
  ]))
}
