// These tests run the real main on a simulated machine.
import server/scenarios { CommandResult, read_file, run_command, set_disk_fault, write_file }

const bullseye = """
  color red #ff0000
  color white #ffffff
  a = rod red 16mm
  wrap a in white 2mm
  stretch a to 10mm
  keep 100mm of a
  """

fn with_tool(scene: fn()) {
  scenarios.run(main, autostart: false, files: [("in", bullseye)], scene)
}

test "a recipe's worksheet is printed, and its pictures are saved" with scenarios {
  with_tool(() => {
    planned = plan.make(bullseye)
    expect run_command("in out") == CommandResult { stdout: report.worksheet(planned) }
    for at in 0..4 {
      expect read_file("out/stage-0{at + 1}.svg") == pictures.stage(planned, at)
    }

    expect read_file("out/slice.svg") == pictures.slice(planned)
    expect read_file("out/overview.svg") == pictures.overview(planned)
  })
}

test "a warning isn't a failure" with scenarios {
  with_tool(() => {
    write_file("in", "finest 2mm\n{bullseye}")
    run = run_command("in out")
    expect run.exit_code == 0
    expect run.stdout.ends_with("Step 3 (line 6) makes the white wrap of step 2 too thin: 1 mm.\n")
  })
}

test "a bad recipe exits with 1, and one that can't be read with 2" with scenarios {
  with_tool(() => {
    write_file("bad", "\nkeep 1mm of rose")
    expect run_command("bad out")
      == CommandResult { exit_code: 1, stderr: "cane: bad:2: no cane is called rose\n" }
    expect run_command("x out")
      == CommandResult { exit_code: 2, stderr: "cane: \"x\": no such file or folder\n" }
    expect read_file("out/slice.svg") is none
    expect run_command("").exit_code == 2
    expect run_command("--help").stdout.contains("usage")
  })
}

test "a shorter recipe's run removes the extra stages, and nothing else" with scenarios {
  with_tool(() => {
    expect run_command("in out").exit_code == 0
    write_file("out/mine.svg", "mine")
    write_file("in", "color red #ff0000\na = rod red 9mm\nkeep 1mm of a")
    expect run_command("in out").exit_code == 0
    expect read_file("out/stage-02.svg") is not none
    expect read_file("out/stage-03.svg") is none and read_file("out/stage-04.svg") is none
    expect read_file("out/mine.svg") == "mine"
  })
}

test "an old stage is removed even if the one before it is missing" with scenarios {
  with_tool(() => {
    expect run_command("in out").exit_code == 0
    write_file("out/stage-07.svg", "another cane")
    write_file("out/stage-07-mine.svg", "mine")
    expect run_command("in out").exit_code == 0
    expect read_file("out/stage-07.svg") is none
    expect read_file("out/stage-07-mine.svg") == "mine"
  })
}

test "the recipe is never replaced or removed" with scenarios {
  path = each("out/slice.svg", "out/stage-05.svg")
  with_tool(() => {
    expect run_command("in out").exit_code == 0
    write_file(path, bullseye)
    expect run_command("{path} out") == CommandResult {
      exit_code: 2,
      stderr: "cane: the recipe has the name of one of the pictures\n",
    }

    expect read_file(path) == bullseye
  })
}

test "pictures that can't be saved exit with 3" with scenarios {
  with_tool(() => {
    set_disk_fault(:full)
    run = run_command("in out")
    expect run.exit_code == 3 and run.stdout == ""
  })
}

test "a damaged recipe is either planned or refused" (position: u16, new_byte: u8?) {
  var input = copy bullseye.bytes
  index = Int(position) % input.size
  if new_byte is some(byte) { input[index] = byte } else { input.truncate(index) }
  planned = plan.make(input.utf8_lossy()) catch Mistake { .. } { return }
  expect report.worksheet(planned).contains("Total")
  expect pictures.overview(planned).ends_with("</svg>\n")
}
