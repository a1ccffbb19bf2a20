// The command: it reads a recipe, saves its pictures, and says what it made.
import cli
import io
import system
import ./diagram
import ./grid { Grid, Span }
import ./picture
import ./recipe { Mistake, Recipe }
import ./report
import ./shade { Dip }

// Previews a folded and clamped indigo pattern.
data Options {
  recipe: cli.FileOrDash,
  cloth: cli.File?,   // where to save the opened cloth as PPM, if not in cloth.ppm
  steps: cli.File?,   // where to save the folding steps as SVG, if not in steps.svg
  size: Span = 1200,  // pixels along the cloth's longer side
  dip: Dip?,          // a dipping time to try in place of the recipe's
  facets: Bool,       // list each facet's position, orientation and layer
}

Options is cli.Cli { recipe as "RECIPE" }

// An output is the same file as the recipe or another output.
type Clash { message: Text }

// Fails if one file has two jobs. A device such as /dev/null keeps nothing, so it may have several.
fn keep_apart(options: Options, cloth_path: Path, steps_path: Path) {
  jobs = [
    ("recipe", stat_recipe(options.recipe.path())),
    ("cloth", io.stat(cloth_path)),
    ("steps", io.stat(steps_path)),
    ("facets", if options.facets { io.stat("/dev/stdout") } else { none }),
  ]
  for at, (job, stat) in jobs {
    file = stat else continue
    if file.kind == :char_device { continue }
    for (other_job, other) in jobs[..at] {
      if other is some(taken) and taken.is_same_file(file) {
        fail Clash { message: "the {job} would be saved over the {other_job}" }
      }
    }
  }
}

fn stat_recipe(path: Path?) -> io.Stat? {
  if path is some(named) { return io.stat(named) }
  if Stdin.stat_file() is :ok(redirected) { redirected } else { none }
}

fn read_recipe(path: Path?) -> Recipe {
  bytes = io.reader_or_stdin(path).read_all()
  text = bytes.utf8() else fail Mistake { line: none, message: "the recipe isn't UTF-8 text" }
  recipe.read(text)
}

fn save_cloth(path: Path, ppm: [u8]) { io.save_or_print(path, add => add(ppm)) }

fn run(options: Options) {
  // What's saved is the file that picture.stet proves its rules of.
  claim before save_cloth(_, saved) { last picture.ppm returned made and made == saved }
  claim if succeeds { save_cloth returned _ }

  cloth_path: Path = if options.cloth is some(file) { file.path() } else { "cloth.ppm" }
  steps_path: Path = if options.steps is some(file) { file.path() } else { "steps.svg" }
  keep_apart(options, cloth_path, steps_path)

  var plan = read_recipe(options.recipe.path())
  if options.dip is some(time) { plan.set_times(List.filled(plan.baths().size, time)) }
  baths = plan.baths()
  ppm = picture.ppm(baths, Grid.new(plan.cloth, options.size))
  svg = diagram.svg(plan)

  // Two new files can only be compared once one of them exists.
  save_cloth(cloth_path, ppm)
  keep_apart(options, cloth_path, steps_path)
  io.save_or_print(steps_path, add => add(svg))

  // The summary stays off standard output, where a picture may have gone.
  io.print_error(report.summary(baths))
  if options.facets { io.write_stdout(report.facet_tables(baths)) }
}

fn main() -> u8 {
  options = cli.read<Options>("indigo") catch e { return cli.report(e) }
  run(options) catch e {
    return match e {
      Mistake(mistake) => {
        line = if mistake.line is some(number) { "line {number}: " } else { "" }
        io.report(1, "indigo: {system.unquoted_line(line + mistake.message)}")
      }
      Clash(clash) => io.report(2, "indigo: {system.unquoted_line(clash.message)}")
      io.Error(reason) => io.report(2, "indigo: {reason}")
    }
  }

  0
}
