// cane RECIPE FOLDER
//
// Reads a recipe, draws it in the folder and prints its worksheet.
import cli
import io
import system
import ./pictures
import ./plan { Plan }
import ./report
import ./words { Mistake }

// No file is removed unless it has just been found to carry the program's mark.
claim before io.Folder.remove(folder, name, _) { last is_marked(folder, name) returned true }

claim never uses files except [
  files.read,
  io.make_folders,
  io.save,
  io.Folder.open_to_edit,
  io.Folder.remove,
]

// Works out how much clay of each color a cane takes, and draws each of its stages.
data Options {
  recipe: cli.File,  // the recipe to follow
  folder: cli.File,  // where to write the pictures
}

Options is cli.Cli { recipe as "RECIPE", folder as "FOLDER" }

const bad_recipe: u8 = 1
const bad_input: u8 = 2
const lost_output: u8 = 3

fn complain(exit_code: u8, message: Str) -> u8 {
  io.report(exit_code, "cane: {system.unquoted_line(message)}")
}

type WouldReplaceRecipe {}

fn save_pictures(planned: Plan, options: Options) {
  folder = options.folder.path()
  io.make_folders(folder)
  for at in 0..planned.stages.size {
    save(options, pictures.stage_name(at), pictures.stage(planned, at))
  }

  save(options, "slice.svg", pictures.slice(planned))
  save(options, "overview.svg", pictures.overview(planned))
  clear_old_stages(io.Folder.open_to_edit(folder), planned.stages.size)
}

// A longer recipe may have left pictures of stages that no longer exist.
fn clear_old_stages(folder: io.Folder, stage_count: Size) {
  for name in folder.list_names() {
    if pictures.stage_named(name) is some(at) and at >= stage_count and is_marked(folder, name) {
      folder.remove(name)
    }
  }
}

// A Folder opens only regular files, and follows no link. Whatever it can't read shows no mark.
fn is_marked(folder: io.Folder, name: Str) -> Bool {
  start = folder.open(name).read_exact(0, pictures.mark.size) catch io.Error(_) { return false }
  start == pictures.mark.bytes
}

fn save(options: Options, name: Str, svg: Str) {
  io.save(picture_path(options, name), svg, durable: false)
}

fn picture_path(options: Options, name: Str) -> Path {
  path: Path = "{options.folder.path()}/{name}"
  if io.is_same_file(path, options.recipe.path()) { fail WouldReplaceRecipe {} }
  path
}

fn main() -> u8 {
  options = cli.read<Options>("cane") catch e { return cli.report(e) }
  text = io.read_text(options.recipe.path()) catch e { return complain(bad_input, "{e}") }
  planned = plan.make(text) catch Mistake { line, message } {
    return complain(bad_recipe, "{options.recipe.text()}:{line}: {message}")
  }

  save_pictures(planned, options) catch e {
    return match e {
      WouldReplaceRecipe(_) => complain(bad_input, "the recipe has the name of one of the pictures")
      io.Error(reason) => complain(lost_output, "{reason}")
    }
  }

  io.with_stdout(print => print(report.worksheet(planned))) catch e {
    return complain(lost_output, "the worksheet is incomplete: {e.text()}")
  }

  0
}
