// These tests run the real main on a simulated machine.
import server/scenarios { CommandResult, run_command, write_file }

const bullseye = """
  color red #ff0000
  color white #ffffff
  a = rod red 16mm
  wrap a in white 2mm
  stretch a to 10mm
  keep 100mm of a
  """

fn with_tool(scene: fn()) {
  scenarios.run(main, autostart: false, files: [("in", bullseye)], scene)
}

test "a recipe's worksheet is printed" with scenarios {
  with_tool(() => {
    expect run_command("in") == CommandResult { stdout: report.worksheet(plan.make(bullseye)) }
  })
}

test "a warning isn't a failure" with scenarios {
  with_tool(() => {
    write_file("in", "finest 2mm\n{bullseye}")
    run = run_command("in")
    expect run.exit_code == 0
    expect run.stdout.ends_with("Step 3 (line 6) makes the white wrap of step 2 too thin: 1 mm.\n")
  })
}

test "a bad recipe exits with 1, and one that can't be read with 2" with scenarios {
  with_tool(() => {
    write_file("bad", "\nkeep 1mm of rose")
    expect run_command("bad")
      == CommandResult { exit_code: 1, stderr: "cane: bad:2: no cane is called rose\n" }
    expect run_command("x")
      == CommandResult { exit_code: 2, stderr: "cane: \"x\": no such file or folder\n" }
    expect run_command("").exit_code == 2
    expect run_command("--help").stdout.contains("usage")
  })
}

test "a damaged recipe is either planned or refused" (position: u16, new_byte: u8?) {
  var input = copy bullseye.bytes
  index = Int(position) % input.size
  if new_byte is some(byte) { input[index] = byte } else { input.truncate(index) }
  planned = plan.make(input.utf8_lossy()) catch Mistake { .. } { return }
  expect report.worksheet(planned).contains("Total")
}
