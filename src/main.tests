// These tests run the real main on a simulated machine, and check its files and its exit codes.
// Those in worksheets/ check what it prints for many more recipes.
import file_details
import server/scenarios {
  CommandResult, main_host, read_file, run_command, set_disk_fault, write_file,
}
import ./samples { bullseye }

const two_steps = "color red #ff0000\na = rod red 9mm\nkeep 1mm of a"
const plain_rod = "color white #ffffff\ncolor red #cc2233\na = rod red 10mm\nkeep 100mm of a\n"

pub fn with_tool(scene: fn()) {
  scenarios.run(main, autostart: false, files: [("in", bullseye)], scene)
}

test "a recipe's worksheet is printed, and its pictures are saved" with scenarios {
  with_tool(() => {
    planned = plan.make(bullseye)
    expect run_command("in out") == CommandResult { stdout: report.worksheet(planned) }
    for at in 0..4 {
      expect read_file("out/stage-0{at + 1}.svg") == pictures.stage(planned, at)
    }

    expect read_file("out/slice.svg") == pictures.slice(planned)
    expect read_file("out/overview.svg") == pictures.overview(planned)
  })
}

test "a warning isn't a failure" with scenarios {
  with_tool(() => {
    write_file("in", "finest 2mm\n{bullseye}")
    run = run_command("in out")
    expect run.exit_code == 0
    expect run.stdout.ends_with("Step 3 (line 6) makes the white wrap of step 2 too thin: 1 mm.\n")
  })
}

test "a bad recipe exits with 1, and one that can't be read with 2" with scenarios {
  with_tool(() => {
    write_file("bad", "\nkeep 1mm of rose")
    expect run_command("bad out")
      == CommandResult { exit_code: 1, stderr: "cane: bad:2: no cane is called rose\n" }
    expect run_command("x out")
      == CommandResult { exit_code: 2, stderr: "cane: \"x\": no such file or folder\n" }
    expect read_file("out/slice.svg") is none
    expect run_command("").exit_code == 2
    expect run_command("--help").stdout.contains("usage")
  })
}

test "a shorter recipe's run removes the extra stages, and nothing else" with scenarios {
  with_tool(() => {
    mine = ["out/mine.svg", "out/stage-07-mine.svg", "out/stage-12.svg"]
    for path in mine { write_file(path, "<svg>mine</svg>") }
    expect run_command("in out").exit_code == 0

    // This one has to go too, though the stages before it are missing.
    io.copy_file("out/stage-01.svg", "out/stage-07.svg")
    write_file("in", two_steps)
    expect run_command("in out").exit_code == 0
    expect io.list_names("out").filter(name => not mine.has("out/{name}"))
      == ["overview.svg", "slice.svg", "stage-01.svg", "stage-02.svg"]
    for path in mine { expect read_file(path) == "<svg>mine</svg>" }
  })
}

// What may have the name of a later stage. Only the first is known to be the program's own.
type Leftover =
  | old_stage
  | unmarked_stage
  | unreadable_stage
  | collage
  | other_file(List<u8>)
  | link_to_a_picture
  | broken_link
  | empty_folder
  | folder_of_pictures
  | pipe

fn Leftover.put_at(self, path: Path, picture: Str) {
  bare_tag = `<svg xmlns="http://www.w3.org/2000/svg" viewBox="0 0 600 700">`
  match self {
    :old_stage => io.save(path, picture)
    :unmarked_stage => io.save(path, "{bare_tag}\n{picture.lines()[1..].join("\n")}")
    :unreadable_stage => {
      io.save(path, picture)
      file_details.chmod(path, 0)
    }
    :collage => io.save(path, "{bare_tag}{picture}</svg>")
    :other_file(contents) => io.save(path, contents)
    :link_to_a_picture => file_details.make_symlink("slice.svg", path)
    :broken_link => file_details.make_symlink("missing.svg", path)
    :empty_folder => io.make_folders(path)
    :folder_of_pictures => {
      io.make_folders(path)
      io.save("{path}/stage-99.svg", picture)
    }
    :pipe => file_details.make_pipe(path, 0o644)
  }
}

test "a run clears away its own old stages, and leaves all else as it was" (
  leftovers: [Leftover; 6],
) with scenarios {
  with_tool(() => {
    expect run_command("in out").exit_code == 0
    picture = read_file("out/stage-01.svg") else panic("it was drawn")
    for at, leftover in leftovers { leftover.put_at("out/stage-1{at}.svg", picture) }
    var kept = io.list("out")
    for at, leftover in leftovers {
      if leftover is :old_stage { kept.retain(entry => entry.name != "stage-1{at}.svg") }
    }

    expect run_command("in out").exit_code == 0
    expect io.list_names("out") == kept.map(entry => entry.name)
  })
}

test "two runs can clear away the same old stages at once" with scenarios {
  with_tool(() => {
    expect run_command("in out").exit_code == 0
    write_file("out/stage-12.svg", "mine")
    write_file("in", two_steps)
    scenarios.check_concurrent("in out", "in out")
  })
}

test "the recipe is never replaced" with scenarios {
  path = each("out/slice.svg", "out/stage-04.svg")
  with_tool(() => {
    expect run_command("in out").exit_code == 0
    write_file(path, bullseye)
    expect run_command("{path} out") == CommandResult {
      exit_code: 2,
      stderr: "cane: the recipe has the name of one of the pictures\n",
    }

    expect read_file(path) == bullseye
  })
}

test "the recipe is spared on a first run too" with scenarios {
  with_tool(() => {
    write_file("out/slice.svg", plain_rod)
    expect run_command("out/slice.svg out") == CommandResult {
      exit_code: 2,
      stderr: "cane: the recipe has the name of one of the pictures\n",
    }

    expect read_file("out/slice.svg") == plain_rod
  })
}

test "a recipe that's named like a later stage is followed, and stays" with scenarios {
  comment: Text = each("", "// {pictures.mark}\n")
  recipe = "{comment}color red #cc2233\na = rod red 10mm\nkeep 100mm of a\n"
  with_tool(() => {
    write_file("out/stage-12.svg", recipe)
    expect run_command("out/stage-12.svg out") == CommandResult {
      stdout: """
        100 mm of a, 10 mm across

        Clay, in units of 1 cubic mm (1,000 units are 1 ml)
          Color  Start   Cane  Scrap  Leftovers  Of the slice  As a ball
          red    7,857  7,857      0          0        100.0%    24.7 mm
          Total  7,857  7,857      0          0

        Steps
           1. a = rod red 10mm
              Roll 7,857 red into a rod 10 mm across and 100 mm long.
           2. keep 100mm of a
              The finished cane is 10 mm across and 100 mm long.

        No detail gets thinner than 0.1 mm.

        """,
    }

    expect read_file("out/stage-12.svg") == recipe
  })
}

test "pictures that can't be saved exit with 3" with scenarios {
  with_tool(() => {
    set_disk_fault(:full)
    run = run_command("in out")
    expect run.exit_code == 3 and run.stdout == ""
  })
}

test "a file in the folder's place exits with 3, and stays" with scenarios {
  with_tool(() => {
    write_file("r.cane", plain_rod)
    write_file("out", "A file, and no folder.\n")
    run = run_command("r.cane out")
    expect run.exit_code == 3 and run.stdout == "" and run.stderr.contains("folder")
    expect read_file("out") == "A file, and no folder.\n" and read_file("r.cane") == plain_rod
  })
}
