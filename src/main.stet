// The command: it reads a recipe, saves its pictures, and says what it made.
import cli
import io
import system
import time
import ./bleeding { Bleed, Spread }
import ./diagram
import ./grid { Grid, Span }
import ./outputs { Clash, Files }
import ./picture
import ./recipe { Mistake, Recipe }
import ./report
import ./shade { DipTime }

// Previews a folded and clamped indigo pattern.
data Options {
  recipe: cli.FileOrDash,
  cloth: cli.File?,    // where to save the opened cloth as PPM, if not in cloth.ppm
  steps: cli.File?,    // where to save the folding steps as SVG, if not in steps.svg
  size: Span = 1200,   // pixels along the cloth's longer side
  dip: Times?,         // a time to try for all the dips, or one for each, as in 10m,45s
  after: Int?,         // stop after this dip of the recipe, counting from 1
  bleed: Bleed = 0.0,  // millimeters that the wet dye spreads after each dip
  facets: Bool,        // list each facet's position, orientation and layer
}

Options is cli.Cli {
  recipe as "RECIPE", dip as "--dip TIME", bleed as "--bleed MM"
}

data Times { each: List<DipTime> }

Times is Shown {
  fn text(self) -> Text { @each.map(dip_time => "{dip_time}").join(",") }
}

Times is FromText {
  misfit = "has to be a length of time, such as 30s or 1h30m, or one for each dip, as in 10m,45s"

  fn read(text: Str) -> Times? {
    var times = List<DipTime>()
    for word in text.split(',') { times.push(try DipTime.of(try time.parse_duration(word))) }
    Times { each: times }
  }
}

// An option doesn't fit the recipe's dips.
type Misfit { message: Text }

fn files_of(options: Options) -> Files {
  Files {
    recipe: options.recipe.path(),
    cloth: if options.cloth is some(file) { file.path() } else { "cloth.ppm" },
    steps: if options.steps is some(file) { file.path() } else { "steps.svg" },
    prints_facets: options.facets,
  }
}

fn read_recipe(path: Path?) -> Recipe {
  bytes = io.reader_or_stdin(path).read_all()
  text = bytes.utf8() else fail Mistake { line: none, message: "the recipe isn't UTF-8 text" }
  recipe.read(text)
}

// The times are counted against the whole recipe, wherever `--after` ends it.
fn adjust(edit plan: Recipe, options: Options) {
  count = plan.dips().size
  how_many = "the recipe has {count.with_noun("dip", "dips")}"
  if options.dip is some(times) {
    match times.each {
      [only] => plan.set_times(List.filled(count, only))
      all if all.size == count => plan.set_times(all)
      else => fail Misfit { message: "--dip has {times.each.size} times, but {how_many}" }
    }
  }

  if options.after is some(last) {
    if not 1 <= last <= count { fail Misfit { message: "--after is {last}, but {how_many}" } }
    plan.end_after(last)
  }
}

fn run(options: Options) {
  // What's saved is the file that picture/promises.stet is about.
  claim before Files.save_cloth(_, saved) { last picture.ppm returned made and made == saved }
  claim if succeeds { Files.save_cloth returned _ }

  files = files_of(options)
  files.keep_apart()
  var plan = read_recipe(files.recipe)
  adjust(edit plan, options)
  files.check_writable()

  dips = plan.dips()
  pixels = Grid.new(plan.cloth, options.size)
  files.save_cloth(picture.ppm(dips, pixels, Spread.new(options.bleed, pixels)))
  io.save_or_print(files.steps, add => diagram.write(plan, add))

  // The summary stays off standard output, where a picture may have gone.
  io.print_error(report.summary(dips))
  if options.facets { io.write_stdout(report.facet_tables(dips)) }
}

fn main() -> u8 {
  options = cli.read<Options>("indigo") catch e { return cli.report(e) }
  run(options) catch e {
    return match e {
      Mistake(mistake) => {
        line = if mistake.line is some(number) { "line {number}: " } else { "" }
        io.report(1, "indigo: {system.unquoted_line(line + mistake.message)}")
      }
      Clash(clash) => io.report(2, "indigo: {system.unquoted_line(clash.message)}")
      Misfit(misfit) => io.report(2, "indigo: {system.unquoted_line(misfit.message)}")
      io.Error(reason) => io.report(2, "indigo: {reason}")
    }
  }

  0
}
