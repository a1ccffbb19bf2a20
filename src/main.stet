// The command: it reads a recipe, and says what the recipe makes.
import cli
import io
import system
import ./recipe { Mistake }
import ./report

// Previews a folded and clamped indigo pattern.
data Options {
  recipe: cli.FileOrDash,
  facets: Bool,  // list each facet's position, orientation and layer
}

Options is cli.Cli { recipe as "RECIPE" }

fn run(options: Options) {
  bytes = io.reader_or_stdin(options.recipe.path()).read_all()
  text = bytes.utf8() else fail Mistake { line: none, message: "the recipe isn't UTF-8 text" }
  plan = recipe.read(text)

  io.write_stdout(report.summary(plan.stack))
  if options.facets { io.write_stdout(report.facet_table(plan.stack)) }
}

fn main() -> u8 {
  options = cli.read<Options>("indigo") catch e { return cli.report(e) }
  run(options) catch e {
    return match e {
      Mistake(mistake) => {
        line = if mistake.line is some(number) { "line {number}: " } else { "" }
        io.report(1, "indigo: {system.unquoted_line(line + mistake.message)}")
      }
      io.Error(reason) => io.report(2, "indigo: {reason}")
    }
  }

  0
}
