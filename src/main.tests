// These tests run the real main on a simulated machine.
import file_details
import server/scenarios { CommandResult, read_file_bytes, run_command }

const quarters = "cloth 200 100\nfold over left\nfold under top\ndip 10m\n"

fn with_tool(scene: fn()) {
  scenarios.run(
    main,
    autostart: false,
    files: [("recipe.txt", quarters), ("earlier", "an earlier picture")],
    scene,
  )
}

fn saved(name: Str) -> List<u8> { read_file_bytes(name) else panic("{name} wasn't saved") }

// Runs a recipe, and returns its cloth and its steps.
fn pictures(recipe: Str, options: Str) -> (List<u8>, List<u8>) {
  expect run_command("- {options}", input: recipe).exit_code == 0
  (saved("cloth.ppm"), saved("steps.svg"))
}

// A picture's `samples` are the red, green and blue of each pixel, row by row.
data Image { columns: Int, samples: List<u8> }

// Reads a PPM, and expects it to have just this many pixels.
fn Image.read(ppm: [u8], columns: Int, rows: Int) -> Image {
  samples = ppm.strip_prefix("P6\n{columns} {rows}\n255\n") else panic("the header is wrong")
  expect samples.size == 3 * columns * rows
  Image { columns, samples }
}

// Returns the color of each pixel in a row.
fn Image.row(self, row: Int) -> List<List<u8>> {
  @samples[3 * @columns * row..3 * @columns * (row + 1)].chunks(3).map(color => copy color)
}

test "the facets are listed from the front" with scenarios {
  stderr = "200 x 100 mm of cloth folds to 100 x 50 mm, in 4 facets.\n"
  stdout = """
    layer  on cloth  in bundle  face  turn  area
        1  50,75     50,25      down     0  5000
        2  150,75    50,25      up       0  5000
        3  150,25    50,25      down   180  5000
        4  50,25     50,25      up     180  5000

    """
  with_tool(() => {
    expect run_command("recipe.txt --facets --size 8") == CommandResult { stdout, stderr }
    expect run_command("- --facets --size 8", input: quarters) == CommandResult { stdout, stderr }
  })
}

test "a hem's facets are listed, from a recipe with comments and a blank line" with scenarios {
  recipe =
    "# A wide hem.\ncloth 200 100\n\nfold over 0,0 onto 50%,0  # the crease is at 50\ndip 1h30m\n"
  stderr = "200 x 100 mm of cloth folds to 150 x 100 mm, in 2 facets.\n"
  stdout = """
    layer  on cloth  in bundle  face  turn   area
        1  25,50     25,50      down     0   5000
        2  125,50    75,50      up       0  15000

    """
  with_tool(() => {
    expect run_command("- --size 100 --facets", input: recipe) == CommandResult { stdout, stderr }
  })
}

test "pleats that are folded in half are listed with each facet's face and turn" with scenarios {
  recipe =
    "cloth 300 200\npleat 3 from right\nfold under bottom\nblock back ring 50%,50% 10 30\ndip 90s\n"
  stderr = "300 x 200 mm of cloth folds to 100 x 100 mm, in 6 facets.\n"
  stdout = """
    layer  on cloth  in bundle  face  turn   area
        1  50,50     50,50      up       0  10000
        2  150,50    50,50      down     0  10000
        3  250,50    50,50      up       0  10000
        4  250,150   50,50      down   180  10000
        5  150,150   50,50      up     180  10000
        6  50,150    50,50      down   180  10000

    """
  with_tool(() => {
    expect run_command("- --size 100 --facets", input: recipe) == CommandResult { stdout, stderr }
  })
}

test "equilateral triangles are listed, with the smaller facets at each end" with scenarios {
  recipe = "cloth 100 200\ntriangles 60 from bottom\ndip 2m\n"
  with_tool(() => {
    result = run_command("- --size 100 --facets", input: recipe)
    expect result.exit_code == 0
    expect result.stdout == """
      layer  on cloth    in bundle  face  turn    area
          1  84.5,8.9    84.5,97.6  up       0   621.8
          2  38.4,27.8   70.1,61.6  down   240  4944.5
          3  66.7,84.5   66.7,57.7  up     120  5773.5
          4  33.3,142.3  66.7,57.7  down     0  5773.5
          5  66.7,180.8  50,67.4    up     240  2886.8

      """
  })
}

test "the cloth is saved as a PPM, and --dip replaces the recipe's time" with scenarios {
  with_tool(() => {
    expect run_command("recipe.txt --size 8").exit_code == 0
    expect run_command("recipe.txt --size 8 --dip 1m --cloth brief.ppm").exit_code == 0
    (long, brief) = (Image.read(saved("cloth.ppm"), 8, 4), Image.read(saved("brief.ppm"), 8, 4))
    expect every at, sample in long.samples { sample < brief.samples[at] }
  })
}

test "the saved cloth is bare linen just where the recipe's blocks held it" with scenarios {
  recipe = """
    cloth 320 200
    fold over right
    block both rectangle 40,0 120,80
    block front rectangle 0,120 100%,100%
    dip 1h
    """
  with_tool(() => {
    expect run_command("- --size 8", input: recipe).exit_code == 0
    cloth = Image.read(saved("cloth.ppm"), 8, 5)
    expect List.filled_by(5, row => cloth.row(row).map(color => mark(color)).join("")) == [
      "#..##..#",
      "#..##..#",
      "########",
      "########",
      "########",
    ]
  })
}

// Returns a dot for off-white, and # for deep blue.
fn mark(color: [u8]) -> Text {
  match color {
    [226..=243, 222..=239, 212..=228] => "."
    [0..=20, 11..=40, 41..=80] => "#"
    else => "?"
  }
}

test "the steps are saved as an SVG" with scenarios {
  with_tool(() => {
    expect run_command("recipe.txt --size 8 --dip 2h").exit_code == 0
    expect saved("steps.svg").starts_with("<svg ") and saved("steps.svg").contains("dip for 2h")
  })
}

test "with several dips, each has its own summary and its own table" with scenarios {
  recipe = "cloth 200 100\ndip 10m\nfold over left\ndip 2m\n"
  stderr = """
    dip 1: 200 x 100 mm of cloth folds to 200 x 100 mm, in 1 facet.
    dip 2: 200 x 100 mm of cloth folds to 100 x 100 mm, in 2 facets.

    """
  stdout = """
    dip 1
    layer  on cloth  in bundle  face  turn   area
        1  100,50    100,50     up       0  20000
    dip 2
    layer  on cloth  in bundle  face  turn   area
        1  50,50     50,50      down     0  10000
        2  150,50    50,50      up       0  10000

    """
  with_tool(() => {
    expect run_command("- --facets --size 8", input: recipe) == CommandResult { stdout, stderr }
  })
}

test "a board that's moved between dips leaves white, the second dip's blue and a darker one"
    with scenarios {
  first = "block both rectangle -10,-10 120,110\ndip 10m\n"
  second = "block both rectangle -10,-10 40,110\ndip 30s\n"
  with_tool(() => {
    [bare, long, brief, both] = ["dip 0s", first, second, "{first}unclamp\n{second}"].map(
      lines => Image.read(pictures("cloth 200 100\n{lines}", "--size 200").0, 200, 100).samples
    ) else panic("there are four")
    for at in 0..both.size {
      column = at / 3 % 200
      if column < 40 { expect both[at] == bare[at] }
      if column < 120 { expect both[at] == brief[at] }
      if column >= 130 { expect both[at] < min(long[at], brief[at]) }
    }
  })
}

test "a cloth that's unclamped can be folded further" with scenarios {
  recipe = "cloth 200 100\nfold over left\nblock both circle 50,50 20\ndip 10m\nunclamp\nfold under top\ndip 2m\n"
  with_tool(() => {
    expect run_command("- --facets --size 8", input: recipe).stdout == """
      dip 1
      layer  on cloth  in bundle  face  turn   area
          1  50,50     50,50      down     0  10000
          2  150,50    50,50      up       0  10000
      dip 2
      layer  on cloth  in bundle  face  turn  area
          1  50,75     50,25      down     0  5000
          2  150,75    50,25      up       0  5000
          3  150,25    50,25      down   180  5000
          4  50,25     50,25      up     180  5000

      """
    result =
      run_command("-", input: "cloth 200 100\ndip 10m\nopen\nfold over left\nunclamp\ndip 2m\n")
    expect result.exit_code == 1 and result.stderr.contains("line 5")
  })
}

test "dips with open between them make the same cloth in either order" with scenarios {
  first = "pleat 3 from left\nblock both circle 50%,50% 30\ndip 5m\n"
  second = "fold over top\nblock both bar 0,0 100%,100% 20\ndip 1m\n"
  with_tool(() => {
    expect pictures("cloth 300 120\n{first}open\n{second}", "--size 30").0
      == pictures("cloth 300 120\n{second}open\n{first}", "--size 30").0
  })
}

// Returns a recipe that ends after as many of its three dips as it's given times.
fn refolded(times: [Str]) -> Text {
  before = [
    "pleat 3 from left\nblock both circle 50%,50% 30\n",
    "",
    "unclamp\nopen\nfold over top\nblock both bar 0,0 100%,100% 20\n",
  ]
  "cloth 300 120\n" + List.filled_by(times.size, at => "{before[at]}dip {times[at]}\n").join("")
}

test "--dip takes a time for each dip, and --after leaves out the later ones" with scenarios {
  pleated = """
    layer  on cloth  in bundle  face  turn   area
        1  250,60    50,60      up       0  12000
        2  150,60    50,60      down     0  12000
        3  50,60     50,60      up       0  12000

    """
  halved = """
    layer  on cloth  in bundle  face  turn   area
        1  150,30    150,30     down   180  18000
        2  150,90    150,30     up       0  18000

    """
  (command, input) = ("- --size 8 --facets --dip 10m,0s,45s", refolded(["5m", "5m", "1m"]))
  with_tool(() => {
    expect run_command(command, input: input).stdout
      == "dip 1\n{pleated}dip 2\n{pleated}dip 3\n{halved}"
    expect run_command("{command} --after 1", input: input).stdout == pleated
  })
}

test "--dip and --after give just what the recipe would if it were written so" with scenarios {
  (option, times) = each(
    ("", ["5m", "5m", "1m"]),
    ("--dip 2s", ["2s", "2s", "2s"]),
    ("--dip 10m,0s,45s", ["10m", "0s", "45s"]),
  )
  (after, count) = each(("", 3), ("--after 1", 1), ("--after 2", 2), ("--after 3", 3))
  with_tool(() => {
    wanted =
      run_command("- --size 20 --facets --cloth a --steps b", input: refolded(times[..count]))
    expect run_command("- --size 20 --facets {option} {after}", input: refolded(["5m", "5m", "1m"]))
      == wanted
    expect saved("cloth.ppm") == saved("a") and saved("steps.svg") == saved("b")
  })
}

const thirds = "cloth 300 100\npleat 3 from left\ndip 4s\n"

test "--bleed softens the step at a crease, and leaves the cloth beyond it bare" with scenarios {
  with_tool(() => {
    [bare, sharp, soft] = ["--dip 0s", "", "--bleed 8"].map(
      option => Image.read(pictures(thirds, "--size 300 {option}").0, 300, 100).row(50)
    ) else panic("there are three")
    expect sharp[105..195] == bare[105..195]
    expect soft[105][0] < bare[105][0] and soft[195][0] < bare[195][0]
    expect soft[115..186] == bare[115..186]

    // Dividing by the bare linen's red leaves out its thick and thin threads.
    paleness = List.filled_by(300, column => F64(soft[column][0]) / F64(bare[column][0]))
    expect every column in 92..108 { 0.0 < paleness[column + 1] - paleness[column] < 0.06 }
  })
}

test "--bleed changes only the cloth, and nothing if it's less than a pixel" with scenarios {
  (size, bleed, is_same) =
    each((300, "8", false), (300, "0", true), (60, "2.5", true), (60, "5", false))
  stderr = "300 x 100 mm of cloth folds to 100 x 100 mm, in 3 facets.\n"
  stdout = """
    layer  on cloth  in bundle  face  turn   area
        1  250,50    50,50      up       0  10000
        2  150,50    50,50      down     0  10000
        3  50,50     50,50      up       0  10000

    """
  with_tool(() => {
    (cloth, steps) = pictures(thirds, "--size {size}")
    expect run_command("- --size {size} --facets --bleed {bleed}", input: thirds)
      == CommandResult { stdout, stderr }
    expect (saved("cloth.ppm") == cloth) == is_same and saved("steps.svg") == steps
  })
}

test "--bleed works with --dip and --after" with scenarios {
  whole = "cloth 200 100\nfold over left\ndip 1m\nopen\nfold over top\ndip 1m\nopen\ndip 1m\n"
  written = "cloth 200 100\nfold over left\ndip 10s\nopen\nfold over top\ndip 45s\n"
  with_tool(() => {
    wanted = pictures(written, "--size 200 --bleed 20")
    result =
      run_command("- --size 200 --facets --dip 10s,45s,5m --after 2 --bleed 20", input: whole)
    expect result.exit_code == 0 and result.stderr.contains("dip 2:")
    expect (saved("cloth.ppm"), saved("steps.svg")) == wanted
    expect result.stdout == """
      dip 1
      layer  on cloth  in bundle  face  turn   area
          1  50,50     50,50      down     0  10000
          2  150,50    50,50      up       0  10000
      dip 2
      layer  on cloth  in bundle  face  turn   area
          1  100,25    100,25     down   180  10000
          2  100,75    100,25     up       0  10000

      """
  })
}

test "a bleed may be wider than the cloth" with scenarios {
  with_tool(() => {
    result = run_command("- --size 60 --bleed 20", input: "cloth 10 10\ndip 10m\n")
    expect result.exit_code == 0 and result.stderr.contains("in 1 facet")
    expect saved("cloth.ppm") == pictures("cloth 10 10\ndip 10m\n", "--size 60 --bleed 10").0
  })
}

test "two teeth in one outline dye the cloth as two rectangles do" with scenarios {
  teeth = "block both polygon 10,10 30,10 30,30 70,30 70,10 90,10 90,30 10,30"
  squares = "block both rectangle 10,10 30,30\nblock both rectangle 70,10 90,30"
  with_tool(() => {
    [joined, apart] = [teeth, squares].map(
      blocks => Image.read(pictures("cloth 100 60\n{blocks}\ndip 10m\n", "--size 400").0, 400, 240)
    ) else panic("there are two")
    expect joined.row(120)[200] == [20, 39, 85]  // This is between the teeth.
    expect every at, sample in joined.samples { (Int(sample) - Int(apart.samples[at])).abs() <= 1 }
  })
}

test "triangles fold a strip whose first or last corner is already folded" with scenarios {
  first = "cloth 300 100\nfold over 0,100 across 0,0 100,100\ntriangles 45 from left\ndip 2m\n"
  last = "cloth 200 100\nfold under 200,100 across 100,100 200,0\ntriangles 45 from left\ndip 2m\n"
  with_tool(() => {
    expect run_command("- --size 300 --facets", input: first).stdout == """
      layer  on cloth    in bundle  face  turn  area
          1  266.7,33.3  66.7,33.3  up       0  5000
          2  233.3,66.7  66.7,33.3  down   270  5000
          3  166.7,66.7  66.7,33.3  up     270  5000
          4  133.3,33.3  66.7,33.3  down     0  5000
          5  33.3,66.7   66.7,33.3  down   270  5000
          6  66.7,33.3   66.7,33.3  up       0  5000

      """
    expect run_command("- --size 200 --facets", input: last).stdout == """
      layer  on cloth    in bundle  face  turn  area
          1  133.3,33.3  33.3,33.3  up       0  5000
          2  166.7,66.7  33.3,33.3  down    90  5000
          3  66.7,33.3   33.3,33.3  down     0  5000
          4  33.3,66.7   33.3,33.3  up      90  5000

      """
  })
}

// The rest of these tests are of runs that are refused.

// Expects a run to exit with 2, print nothing on standard output, change no file and leave no new
// one. Returns its message.
fn refusal(arguments: Str, input: Str = "") -> Text {
  before = all_files()
  result = run_command(arguments, input)
  expect result.exit_code == 2 and result.stdout == ""
  expect all_files() == before
  result.stderr
}

fn all_files() -> Map<Text, List<u8>> { scenarios.main_host().edit_disk(disk => disk.files) }

test "a mistake in the recipe exits with 1, and a missing file with 2" with scenarios {
  with_tool(() => {
    expect run_command("-", input: "cloth 9 9\nfold over 0,0 onto -1,0") == CommandResult {
      exit_code: 1,
      stderr: "indigo: line 2: the crease doesn't cross the bundle\n",
    }

    expect refusal("x") == "indigo: \"x\": no such file or folder\n"
    expect run_command("--help").stdout.contains("usage")
  })
}

test "a fold after a block, or pleats that are too narrow, are mistakes on their line"
    with scenarios {
  (lines, message) = each(
    ("block both circle 50,50 20\nfold over left", "line 3: the folds come before the blocks"),
    ("pleat 101 from top", "line 2: these folds would be less than 1 mm apart"),
  )
  with_tool(() => {
    expect run_command("- --size 100 --facets", input: "cloth 200 100\n{lines}\ndip 2m\n")
      == CommandResult { exit_code: 1, stderr: "indigo: {message}\n" }
  })
}

test "a mistake is refused even if --after stops before it" with scenarios {
  recipe =
    "cloth 200 100\nfold over left\nblock front circle 50,50 20\ndip 10m\nfold under top\ndip 2m\n"
  with_tool(() => {
    result = run_command("- --size 8 --facets --after 1", input: recipe)
    expect result.exit_code == 1 and result.stdout == "" and result.stderr.contains("unclamp")
  })
}

test "a mistake is reported before an --after that doesn't fit, or a missing folder"
    with scenarios {
  command = "- --size 100 --facets --after 3 --steps missing/steps.svg"
  with_tool(() => {
    expect run_command(command, input: "cloth 200 100\ndip 2m\nopen\n")
      == CommandResult { exit_code: 1, stderr: "indigo: a recipe ends with: dip TIME\n" }
  })
}

test "a bad option exits with 2, and nothing is saved" with scenarios {
  (options, named) = each(("--size 0", "--size"), ("--dip=-1m", "--dip"))
  with_tool(() => {
    expect refusal("recipe.txt {options}").lines()[0].contains(named)
  })
}

test "a --dip or an --after that doesn't fit exits with 2, names itself and saves nothing"
    with scenarios {
  (options, named) = each(
    ("--dip 10m,45s", "--dip"),
    ("--dip 10m,45s --after 2", "--dip"),
    ("--dip 1m,1m,1m,1m", "--dip"),
    ("--dip 1m,,1m", "--dip"),
    ("--dip 1m,1m,1m,", "--dip"),
    ("--dip 1m,-1m,1m", "--dip"),
    ("--after 4", "--after"),
    ("--after 0", "--after"),
    ("--after -1", "--after"),
    ("--after last", "--after"),
  )
  with_tool(() => {
    expect refusal("- --size 8 --facets {options}", refolded(["5m", "5m", "1m"])).contains(named)
  })
}

test "a --bleed that isn't from 0 to 20 exits with 2, names itself and saves nothing"
    with scenarios {
  bleed = each("20.5", "-1", "nan", "inf", "4mm", "2,5", "")
  with_tool(() => {
    expect refusal("- --facets --bleed {bleed}", thirds).lines()[0].contains("--bleed")
  })
}

test "a picture is never saved over the recipe or the other picture" with scenarios {
  (options, message) = each(
    ("--cloth ./recipe.txt", "the cloth would be saved over the recipe"),
    ("--steps recipe.txt", "the steps would be saved over the recipe"),
    ("--cloth new --steps ./new", "the steps would be saved over the cloth"),
  )
  others = each("--size 8", "--size 100 --facets")
  with_tool(() => {
    expect refusal("recipe.txt {others} {options}") == "indigo: {message}\n"
  })
}

test "a run that can't save its steps leaves the earlier cloth" with scenarios {
  command = "- --size 20 --facets --cloth earlier --steps missing/steps.svg"
  with_tool(() => {
    expect refusal(command, "cloth 100 100\ndip 1m\n")
      == "indigo: \"missing/steps.svg\": no such file or folder\n"
  })
}

// A script can't try this where it runs as root.
test "a run that may not write one picture saves neither" with scenarios {
  locked = each("locked", "shelf/new")
  other = each("earlier", "new")
  options = each("--cloth {locked} --steps {other}", "--cloth {other} --steps {locked}")
  with_tool(() => {
    scenarios.write_file("locked", "another picture")
    scenarios.write_file("shelf/other", "another picture")
    scenarios.main_host().edit_disk(disk => {
      with Fs, Disk, FileInfo, FileControl = edit disk {
        file_details.chmod("locked", 0o444)
        file_details.chmod("shelf", 0o555)
      }
    })

    expect refusal("- --size 8 --facets {options}", quarters).contains(locked)
  })
}
