// The command: it reads a recipe, saves its pictures, and says what it made.
import cli
import file_details
import io
import system
import time
import ./bleeding { Bleed, Spread }
import ./diagram
import ./grid { Grid, Span }
import ./outputs
import ./picture
import ./recipe { Mistake, Recipe }
import ./report
import ./shade { DipTime }

// Previews a folded and clamped indigo pattern.
data Options {
  recipe: cli.FileOrDash,
  cloth: cli.File?,    // where to save the opened cloth as PPM, if not in cloth.ppm
  steps: cli.File?,    // where to save the folding steps as SVG, if not in steps.svg
  size: Span = 1200,   // pixels along the cloth's longer side
  dip: Times?,         // a time to try for all the dips, or one for each, as in 10m,45s
  after: Int?,         // stop after this dip of the recipe, counting from 1
  bleed: Bleed = 0.0,  // millimeters that the wet dye spreads after each dip
  facets: Bool,        // list each facet's position, orientation and layer
}

Options is cli.Cli {
  recipe as "RECIPE", dip as "--dip TIME", bleed as "--bleed MM"
}

data Times { each: List<DipTime> }

Times is Shown {
  fn text(self) -> Text { @each.map(dip_time => "{dip_time}").join(",") }
}

Times is FromText {
  misfit = "has to be a length of time, such as 30s or 1h30m, or one for each dip, as in 10m,45s"

  fn read(text: Str) -> Times? {
    var times = List<DipTime>()
    for word in text.split(',') { times.push(try DipTime.of(try time.parse_duration(word))) }
    Times { each: times }
  }
}

// An option doesn't fit the recipe's dips.
type Misfit { message: Text }

// An output is the same file as the recipe or another output.
type Clash { message: Text }

// Fails if one file has two jobs. A device such as /dev/null keeps nothing, so it may have several.
fn keep_apart(options: Options, cloth_path: Path, steps_path: Path) {
  jobs = [
    ("recipe", stat_recipe(options.recipe.path())),
    ("cloth", io.stat(cloth_path)),
    ("steps", io.stat(steps_path)),
    ("facets", if options.facets { io.stat("/dev/stdout") } else { none }),
  ]
  for at, (job, stat) in jobs {
    file = stat else continue
    if file.kind == :char_device { continue }
    for (other_job, other) in jobs[..at] {
      if other is some(taken) and taken.is_same_file(file) {
        fail Clash { message: "the {job} would be saved over the {other_job}" }
      }
    }
  }
}

fn stat_recipe(path: Path?) -> io.Stat? {
  if path is some(named) { return io.stat(named) }
  if Stdin.stat_file() is :ok(redirected) { redirected } else { none }
}

fn read_recipe(path: Path?) -> Recipe {
  bytes = io.reader_or_stdin(path).read_all()
  text = bytes.utf8() else fail Mistake { line: none, message: "the recipe isn't UTF-8 text" }
  recipe.read(text)
}

// The times are counted against the whole recipe, wherever `--after` ends it.
fn adjust(edit plan: Recipe, options: Options) {
  count = plan.dips().size
  how_many = "the recipe has {count.with_noun("dip", "dips")}"
  if options.dip is some(times) {
    match times.each {
      [only] => plan.set_times(List.filled(count, only))
      all if all.size == count => plan.set_times(all)
      else => fail Misfit { message: "--dip has {times.each.size} times, but {how_many}" }
    }
  }

  if options.after is some(last) {
    if not 1 <= last <= count { fail Misfit { message: "--after is {last}, but {how_many}" } }
    plan.end_after(last)
  }
}

fn save_cloth(path: Path, ppm: [u8]) { io.save_or_print(path, add => add(ppm)) }

fn run(options: Options) {
  // What's saved is the file that picture.stet proves its rules of.
  claim before save_cloth(_, saved) { last picture.ppm returned made and made == saved }
  claim if succeeds { save_cloth returned _ }

  cloth_path: Path = if options.cloth is some(file) { file.path() } else { "cloth.ppm" }
  steps_path: Path = if options.steps is some(file) { file.path() } else { "steps.svg" }
  keep_apart(options, cloth_path, steps_path)

  var plan = read_recipe(options.recipe.path())
  adjust(edit plan, options)
  outputs.check(cloth_path)
  outputs.check(steps_path)
  if options.facets { outputs.check_stdout() }

  dips = plan.dips()
  pixels = Grid.new(plan.cloth, options.size)
  ppm = picture.ppm(dips, pixels, Spread.new(options.bleed, pixels))

  // Two new files can only be compared once one of them exists, since a disk may ignore case.
  is_new = io.stat(cloth_path) is none
  save_cloth(cloth_path, ppm)
  keep_apart(options, cloth_path, steps_path) catch Clash(clash) {
    if is_new { io.remove(file_details.resolve_link(cloth_path)) }
    fail clash
  }

  io.save_or_print(steps_path, add => diagram.write(plan, add))

  // The summary stays off standard output, where a picture may have gone.
  io.print_error(report.summary(dips))
  if options.facets { io.write_stdout(report.facet_tables(dips)) }
}

fn main() -> u8 {
  options = cli.read<Options>("indigo") catch e { return cli.report(e) }
  run(options) catch e {
    return match e {
      Mistake(mistake) => {
        line = if mistake.line is some(number) { "line {number}: " } else { "" }
        io.report(1, "indigo: {system.unquoted_line(line + mistake.message)}")
      }
      Clash(clash) => io.report(2, "indigo: {system.unquoted_line(clash.message)}")
      Misfit(misfit) => io.report(2, "indigo: {system.unquoted_line(misfit.message)}")
      io.Error(reason) => io.report(2, "indigo: {reason}")
    }
  }

  0
}
