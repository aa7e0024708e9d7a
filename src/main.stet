// cane RECIPE
//
// Reads a recipe and prints its worksheet.
import cli
import io
import system
import ./plan
import ./report
import ./words { Mistake }

// Works out how much clay of each color a cane takes.
data Options { recipe: cli.File }

Options is cli.Cli { recipe as "RECIPE" }

const bad_recipe: u8 = 1
const bad_input: u8 = 2
const lost_output: u8 = 3

fn complain(exit_code: u8, message: Str) -> u8 {
  io.report(exit_code, "cane: {system.unquoted_line(message)}")
}

fn main() -> u8 {
  options = cli.read<Options>("cane") catch e { return cli.report(e) }
  text = io.read_text(options.recipe.path()) catch e { return complain(bad_input, "{e}") }
  planned = plan.make(text) catch Mistake { line, message } {
    return complain(bad_recipe, "{options.recipe.text()}:{line}: {message}")
  }

  io.with_stdout(print => print(report.worksheet(planned))) catch e {
    return complain(lost_output, "the worksheet is incomplete: {e.text()}")
  }

  0
}
