// Helpers that run the real main on a simulated machine. The tests that use them are in commands/.
import server/scenarios { CommandResult, read_file_bytes, run_command }

pub const state_file = "/home/.local/state/disklast/disklast.state"

pub const january_2025 = 20_089

// A day of March 2024.
pub fn march(day: Int) -> Day { 19_782 + day }

pub fn run_on(day: Day, arguments: Str, input: Str = "") -> CommandResult {
  run_command("--date {days.date(day)} {arguments}", input: input)
}

// Records a night of tank. Its entries may be written for short, as in "5 a/x, ? b".
pub fn record_on(day: Day, entries: Str, options: Str) {
  input = entries.replace(", ", "\n").replace(" ", "\t")
  expect run_on(day, "record tank {options}", input) == CommandResult {}
}

pub fn with_no_disks(scene: fn()) {
  scenarios.run(main, autostart: false, settings: ["HOME=/home"], scene)
}

// Starts with tank's nights from 0, which is on `first`, to `last`.
pub fn with_nights(first: Day, last: Int, capacity: Str, entries: fn(Int) -> Text, scene: fn()) {
  with_no_disks(() => {
    for night in 0..=last {
      record_on(first + night, entries(night), "--capacity {capacity}")
    }

    scene()
  })
}

// Starts with one night of a disk named tank.
pub fn with_tool(scene: fn()) {
  scenarios.run(
    main,
    autostart: false,
    settings: ["HOME=/home"],
    files: [("small", "100\ta/x\n"), ("large", "300\ta/x\n")],
    () => {
      expect run_command("record tank small --capacity 1K --date 2020-01-01") == CommandResult {}
      scene()
    },
  )
}

fn refused(message: Str) -> CommandResult {
  CommandResult { exit_code: 2, stderr: "disklast: {message}\n" }
}

pub fn expect_refusal(arguments: Str, message: Str, input: Str = "") {
  before = read_file_bytes(state_file)
  expect run_command(arguments, input: input) == refused(message)
  expect before is not none and read_file_bytes(state_file) == before
}
