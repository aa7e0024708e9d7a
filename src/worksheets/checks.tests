// The tests in this folder give a recipe to the real main, and compare all that it prints.
import server/scenarios { CommandResult, run_command, write_file }
import ../main { with_tool }

pub table Clay | hex: Str {
  white        | "#ffffff"
  red          | "#cc2233"
  pink         | "#ec6f9a"
  gold         | "#f6bd3c"
  peach        | "#f4a07a"
  ochre        | "#cc7722"
}

// The recipe begins with a line for each of the colors, and a message counts those lines too.
fn run_recipe(colors: [Clay], lines: Str) -> CommandResult {
  color_lines = colors.map(color => "color {color.name} {color.hex}\n").join("")
  write_file("r.cane", color_lines + lines)
  run_command("r.cane out")
}

pub fn check_worksheet(colors: [Clay], lines: Str, sheet: Str) {
  with_tool(() => {
    expect run_recipe(colors, lines) == CommandResult { stdout: "{sheet}\n" }
  })
}

pub fn check_refusal(colors: [Clay], lines: Str, complaint: Str) {
  refused = CommandResult { exit_code: 1, stderr: "cane: r.cane:{complaint}\n" }
  with_tool(() => { expect run_recipe(colors, lines) == refused })
}
