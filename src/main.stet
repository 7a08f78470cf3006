// The command line of disklast. Only this module touches files and streams.
import cli
import io
import system
import ./amounts
import ./listing { Listing }

// Adds up a listing of file sizes.
data Options {
  file: cli.FileOrDash?,
  null: Bool,  // entries end with a NUL byte, and not a line break
}

Options is cli.Cli { file as "LISTING", null as "-0 --null" }

// Why a command wasn't carried out, in the user's words.
data Refusal { message: Text }

const error_code: u8 = 2

fn read_listing(file: Path?, terminator: u8) -> Listing {
  var reader = io.reader_or_stdin(file), entries = Listing.new(), number = 0
  while reader.read_until(terminator) is some(entry) {
    number += 1
    entries.add(entry) catch problem {
      fail Refusal { message: "entry {number} of the listing: {problem.message}" }
    }
  }

  entries
}

fn run(options: Options) -> u8 {
  tonight = read_listing(options.file?.path(), if options.null { 0 } else { '\n' })
  Console.print(amounts.rounded(tonight.bytes))
  0
}

fn main() -> u8 {
  options = cli.read<Options>("disklast") catch e { return cli.report(e) }
  run(options) catch e {
    match e {
      Refusal(refusal) => io.report(error_code, "disklast: {system.unquoted_line(refusal.message)}")
      else => io.report(error_code, "disklast: {e}")
    }
  }
}
