// These tests run the real main on a simulated machine.
import server/scenarios { CommandResult, run_command }

fn with_tool(scene: fn()) { scenarios.run(main, autostart: false, scene) }

fn refused(message: Str) -> CommandResult {
  CommandResult { exit_code: 2, stderr: "disklast: {message}\n" }
}

test "a listing is added up, or refused at its first bad entry" with scenarios {
  with_tool(() => {
    expect run_command("", input: "1024\ta/x\n512\tb/y\n") == CommandResult { stdout: "1.5 KiB\n" }
    expect run_command("", input: "1\ta\nb\n")
      == refused("entry 2 of the listing: expected a size in bytes, a tab and a path")
    expect run_command("x") == refused("\"x\": no such file or folder")
  })
}
