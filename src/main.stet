// The command line of disklast. Only this module touches files, streams and the clock.
import cli
import io
import settings
import system
import time
import zone
import ./amounts { Amount }
import ./changes { Account }
import ./days { Day }
import ./disk { Disk }
import ./folder_account
import ./folders
import ./forecast { TripDays, Verdict }
import ./listing { Listing }
import ./plan
import ./state { State }
import ./steps
import ./wording

// Records folder sizes each night, and predicts whether each disk will last while you're away.
data Options {
  state: cli.File?,  // the folder for the saved state (default: ~/.local/state/disklast)
  date: time.Date?,  // act as if today were this day
  command: Command,
}

type Command =
  | record(disk: DiskName, listing: cli.FileOrDash?, Record)  // add a listing of SIZE<tab>PATH
  | report(disk: DiskName?, Report)  // say whether each disk will last
  | plan(disk: DiskName, Trial)  // try out what would make a disk last
  | changes(disk: DiskName?, Changes)  // account for every byte gained or lost
  | forget(disk: DiskName)  // remove a disk and its history

data Record {
  capacity: Amount?,  // how much the disk can hold, such as 4T (remembered)
  free: Amount?,      // or how much room it has left tonight
  limit: Amount?,     // the size limit of the saved state (remembered, at first 4M)
  null: Bool,         // entries end with a NUL byte, and not a line break
} where capacity is none or free is none, "give --capacity or --free, but not both"

data Report {
  days: TripDays = 21,  // how long from today until you're back
}

data Trial {
  days: TripDays = 21,  // how long from today until you're back
  delete: List<Text>,   // suppose that this folder is deleted
  pause: List<Text>,    // suppose that this folder stops changing today
  spare: Amount?,       // the room that the advice should leave free
}

data Changes {
  days: Size = 30,  // how far to look back from the latest night
  top: Size = 10,   // the most rows to show before the remainder
  folder: Text?,    // only account for this folder and all that's within it
}

type DiskName = Text where not it.is_blank(), "a disk needs a name"

Options is cli.Cli {
  state as "--state FOLDER", date as "--date DATE", command as "COMMAND"
}

Record is cli.Cli {
  capacity as "--capacity SIZE", free as "--free SIZE", limit as "--limit SIZE", null as "-0 --null"
}

Trial is cli.Cli {
  delete as "--delete FOLDER", pause as "--pause FOLDER", spare as "--spare SIZE"
}

Changes is cli.Cli { folder as "--in FOLDER" }

// Why a command wasn't carried out, in the user's words.
data Refusal { message: Text }

const fills_code: u8 = 1
const error_code: u8 = 2
const unsure_code: u8 = 3

// Nothing is saved but by `update_state`.
claim never uses files except [files.read, update_state]

fn read_listing(file: Path?, terminator: u8) -> Listing {
  var reader = io.reader_or_stdin(file), entries = Listing.new(), number = 0
  while reader.read_until(terminator) is some(entry) {
    number += 1
    entries.add(entry) catch problem {
      fail Refusal { message: "entry {number} of the listing: {problem.message}" }
    }
  }

  // A disk that isn't mounted mustn't look as if everything on it was deleted.
  if entries.is_empty() {
    fail Refusal { message: "the listing is empty. Is the disk mounted?" }
  }

  entries
}

fn decode_state(saved: [u8]) -> State {
  state.decode(saved) else fail Refusal { message: "the saved state is damaged" }
}

fn state_path(folder: Path) -> Path { "{folder}/disklast.state" }

// Returns the disk with this name, or all of them in order.
fn load_disks(folder: Path, wanted: Text?, today: Day) -> List<(Text, Disk)> {
  // No command is given a night from after the day that it's run as.
  claim if succeeds {
    every (_, recorded) in result {
      recorded.history.nights[recorded.history.nights.size - 1].day <= today
    }
  }

  saved = decode_state(io.read(state_path(folder))) catch io.Error { reason: :missing, .. } {
    State {}
  }

  disks = saved.into_disks(wanted)
  if disks.is_empty() {
    if wanted is some(name) { fail unknown_disk(name) }
    fail Refusal { message: "no disk has been recorded yet" }
  }

  for (name, recorded) in disks {
    latest = recorded.history.latest().day
    if today < latest { fail has_later_night(name, latest) }
  }

  disks
}

fn update_state(folder: Path, change: pure fn(edit State) fails Refusal) {
  io.make_private_folders(folder)
  io.update(state_path(folder), saved => {
    var current = if saved is some(contents) { decode_state(contents) } else { State {} }
    change(edit current)
    current.encode_within_limit() catch over {
      fail Refusal {
        message: "the state needs at least {over.needed} bytes. Give a higher --limit",
      }
    }
  })
}

fn record(edit current: State, name: Str, day: Day, tonight: Listing, options: Record) {
  claim if (old current).adds_up() { current.adds_up() }

  if not current.disks.has(name) and options.capacity is none and options.free is none {
    fail Refusal { message: "{name} is a new disk, so it needs --capacity or --free" }
  }

  edit recorded = current.disks.get_or_insert(name, Disk.empty(day))
  recorded.record(day, tonight) catch problem {
    match problem {
      :before_latest(latest) => fail has_later_night(name, latest)
      :too_large => fail too_large()
    }
  }

  if options.limit is some(limit) { current.limit = limit.bytes }
  if options.capacity is some(capacity) { recorded.state_capacity(capacity.bytes) }
  if options.free is some(free) {
    recorded.record_free(free.bytes) catch _ { fail too_large() }
  }
}

fn print_report(disks: [(Text, Disk)], today: Day, trip: TripDays) -> u8 {
  claim if succeeds {
    every (_, recorded) in disks {
      if forecast.outlook(recorded, today, trip) returns expected {
        (result != 0 or expected.verdict is :lasts)
          and (result == 1 or expected.verdict is not :fills)
      }
    }
  }

  var sections = List<Text>(), verdicts = List<Verdict>()
  for (name, recorded) in disks {
    expected = forecast.outlook(recorded, today, trip)
    sections.push(wording.outlook(name, recorded, expected))
    verdicts.push(expected.verdict)
  }

  io.with_stdout(print => print(sections.join("\n")))
  exit_code(verdicts)
}

fn print_plan(folder: Path, name: Text, today: Day, options: Trial) -> u8 {
  [(_, recorded)] = load_disks(folder, name, today) else panic("one disk was asked for")
  chosen = steps.choose(recorded, options.delete, options.pause) catch unknown {
    fail unknown_folder(name, unknown.typed)
  }

  tried = plan.try_out(recorded, chosen, today, options.days, options.spare?.bytes else 0)
  io.with_stdout(print => print(wording.trial(name, recorded, chosen, tried)))
  exit_code([tried.verdict])
}

fn exit_code(verdicts: [Verdict]) -> u8 {
  claim (result == 0) == verdicts.all(verdict => verdict is :lasts)
  claim (result == 1) == verdicts.any(verdict => verdict is :fills)
  claim result == 0 or result == 1 or result == 3

  if verdicts.any(verdict => verdict is :fills) { return fills_code }
  if verdicts.any(verdict => verdict is :unsure(_)) { unsure_code } else { 0 }
}

fn print_changes(disks: [(Text, Disk)], options: Changes) {
  sections = disks.map(
    ((name, recorded)) => wording.account(name, recorded, account(name, recorded, options))
  )
  io.with_stdout(print => print(sections.join("\n")))
}

fn account(name: Str, recorded: Disk, options: Changes) -> Account {
  start = recorded.history.night_before(options.days)
  typed = options.folder else "/"
  recorded.check_known([typed]) catch _ { fail unknown_folder(name, typed) }
  folder = folders.normalize(typed)
  if folder == folders.top { return changes.account(recorded.history, start, options.top) }
  folder_account.account(recorded, folder, start, options.top) catch problem {
    fail too_little(name, folder, problem.known_since, recorded.history.latest().day)
  }
}

fn too_little(name: Str, folder: Str, known_since: Day?, latest: Day) -> Refusal {
  message = "too little is remembered about {folder}/ on {name}"
  since = known_since else return Refusal { message }
  hint: Text = if since < latest { ". Try --days {latest - since}" } else { "" }
  Refusal { message: "{message} before {days.date(since)}{hint}" }
}

fn has_later_night(name: Str, latest: Day) -> Refusal {
  Refusal { message: "{name} already has a later night, {days.date(latest)}" }
}

fn too_large() -> Refusal { Refusal { message: listing.Problem.too_large.message } }

fn unknown_disk(name: Str) -> Refusal { Refusal { message: "there's no disk named {name}" } }

fn unknown_folder(name: Str, typed: Str) -> Refusal {
  Refusal { message: "{name} has no folder named {typed}, or it's too small to be remembered" }
}

// A night in the future would push out the real ones, and block those to come.
fn chosen_day(date: time.Date?) -> Day {
  today = zone.local(system.time_zone()).to_local(Clock.now()).date
  chosen = date else today
  if chosen.is_after(today) { fail Refusal { message: "{chosen} is in the future" } }
  chosen.day_number()
}

fn run(options: Options) -> u8 {
  claim if options.command is :plan(_, _) { update_state never called }

  folder = options.state?.path()
    else settings.path("XDG_STATE_HOME/disklast")
    else settings.path("HOME/.local/state/disklast")
    else fail Refusal { message: "HOME isn't set, so give --state" }
  today = chosen_day(options.date)
  match options.command {
    :record(name, file, how) => {
      tonight = read_listing(file?.path(), if how.null { 0 } else { '\n' })
      update_state(folder, (edit current) => record(edit current, name, today, tonight, how))
    }
    :report(name, how) => return print_report(load_disks(folder, name, today), today, how.days)
    :plan(name, how) => return print_plan(folder, name, today, how)
    :changes(none, how) if how.folder is not none => fail Refusal {
      message: "--in needs the name of a disk",
    }
    :changes(name, how) => print_changes(load_disks(folder, name, today), how)
    :forget(name) => update_state(folder, (edit current) => {
      if current.disks.swap_remove(name) is none { fail unknown_disk(name) }
    })
  }

  0
}

fn main() -> u8 {
  options = cli.read<Options>("disklast") catch e { return cli.report(e) }
  run(options) catch e {
    match e {
      Refusal(refusal) => io.report(error_code, "disklast: {system.unquoted_line(refusal.message)}")
      else => io.report(error_code, "disklast: {e}")
    }
  }
}
