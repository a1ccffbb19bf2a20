// Reads a recipe. It folds the cloth as it goes, since each line is measured on the bundle that the
// lines above it have made.
import time
import ./clamp { Clamp, Shape }
import ./creases { Side, TooNarrow, Triangle }
import ./dip { Dip }
import ./geometry { Bounds, Line, Point }
import ./measures { BadWord }
import ./shade { DipTime }
import ./stack { Fold, Missed, Stack, Way }

// A line of the recipe, after the cloth's. `from` is the side that pleats or triangles start from.
pub type Step =
  | fold(words: Text, folds: List<Fold>, from: Side?)
  | block
  | dip(Dip)
  | unclamp
  | open

pub data Recipe { cloth: Point, steps: List<Step> }

pub fn Recipe.dips(self) -> List<Dip> {
  @steps.filter_map(step => if step is :dip(dip) { dip } else { none })
}

// Takes a time for each dip, in order.
pub fn Recipe.set_times(edit self, times: [DipTime]) {
  var done = 0
  for edit step in @steps {
    if edit step is :dip(dip) {
      dip.time = times[done]
      done += 1
    }
  }
}

// Drops all that follows one of the dips, counting from 1.
pub fn Recipe.end_after(edit self, last: Int) {
  dip_steps = List.filled_by(@steps.size, at => at).filter(at => @steps[at] is :dip(_))
  @steps.truncate(dip_steps[last - 1] + 1)
}

// What the lines so far have made. `folds` are those that are in the stack.
type Draft { steps: List<Step> = [], stack: Stack, folds: List<Fold> = [], clamp: Clamp = Clamp {} }

// `line` is none if the mistake is something that the recipe leaves out.
pub data Mistake { line: Int?, message: Text }

table Problem   | message: Str {
  no_cloth      | "a recipe begins with: cloth WIDTH HEIGHT"
  second_cloth  | "a recipe has only one cloth"
  unknown       | "a line begins with cloth, fold, pleat, triangles, block, dip, unclamp or open"
  bad_fold      | "after fold over or fold under, write SIDE, or X,Y onto X,Y, or X,Y across X,Y X,Y"
  bad_pleat     | "expected: pleat COUNT from SIDE"
  bad_triangles | "expected: triangles 45 from SIDE, or triangles 60 from SIDE"
  same_places   | "the two places are the same"
  no_side       | "the crease needs two different places, and the place that moves can't be on it"
  fold_too_late | "the folds come before the blocks"
  still_clamped | "the blocks are still on, so unclamp after a dip and before the next fold"
  bad_block     | "after block front, block back or block both, write circle X,Y RADIUS, ring X,Y INNER OUTER, rectangle X,Y X,Y, bar X,Y X,Y WIDTH or polygon X,Y X,Y X,Y ..."
  no_area       | "the block has no area"
  not_dipped    | "unclamp and open come after a dip, and before any new fold or block"
  not_alone     | "nothing follows unclamp or open on its line"
  no_dip        | "a recipe ends with: dip TIME"
}

pub fn read(text: Str) -> Recipe fails Mistake {
  var draft: Draft? = none
  for index, line in text.trim_prefix("\u{feff}").lines() {
    words = line.cut('#').0.words().list()
    if words.is_empty() { continue }
    {
      if edit draft is some(begun) { begun.follow(words) } else { draft = begin(words) }
    } catch e {
      message = match e {
        Problem(problem) => "{problem.message}"
        BadWord(bad) => "expected {bad.expected}, but found \"{bad.word}\""
        Missed(_) => "the crease doesn't cross the bundle"
        TooNarrow(_) => "these folds would be less than 1 mm apart"
      }

      fail Mistake { line: index + 1, message }
    }
  }

  done = draft else fail Mistake { line: none, message: Problem.no_cloth.message }
  if done.steps.last() is not some(:dip(_)) {
    fail Mistake { line: none, message: Problem.no_dip.message }
  }

  Recipe { cloth: done.stack.cloth, steps: done.steps }
}

fn begin(words: [Str]) -> Draft {
  ["cloth", width, height] = words else fail Problem.no_cloth
  cloth = geometry.point(measures.length(width), measures.length(height))
  Draft { stack: Stack.new(cloth) }
}

fn Draft.follow(edit self, words: [Str]) {
  bundle = @stack.bounds()
  match words[0] {
    "cloth" => fail Problem.second_cloth
    "fold" => @add_folds(words, read_fold(words[1..], bundle))
    "pleat" => @add_folds(words, read_pleats(words[1..], bundle))
    "triangles" => @add_folds(words, read_triangles(words[1..], bundle))
    "block" => @add_block(words[1..], bundle)
    "dip" => @add_dip(read_time(words[1..].join(" ")))
    "unclamp" => {
      @take_off_blocks(words)
      @steps.push(:unclamp)
    }
    "open" => {
      @take_off_blocks(words)
      @stack = Stack.new(@stack.cloth)
      @folds.clear()
      @steps.push(:open)
    }
    else => fail Problem.unknown
  }
}

// The creases that a line lays out, and the way that the first to be made goes.
data Folding { lines: List<Line>, first: Way = :over, from: Side? = none }

fn Draft.add_folds(edit self, words: [Str], folding: Folding) {
  if not (@clamp.front.is_empty() and @clamp.back.is_empty()) {
    fail if @steps.any(step => step is :dip(_)) {
      Problem.still_clamped
    } else {
      Problem.fold_too_late
    }
  }

  folds = creases.accordion(edit @stack, folding.lines, folding.first)
  @folds.extend(folds)
  @steps.push(:fold(words.join(" "), folds, folding.from))
}

fn read_fold(words: [Str], bundle: Bounds) -> Folding {
  word = words.first() else fail Problem.bad_fold
  way = Way.from_name(word) else fail BadWord { word, expected: "over or under" }
  Folding { lines: [read_crease(words[1..], bundle)], first: way }
}

fn read_crease(words: [Str], bundle: Bounds) -> Line {
  match words {
    [side] => creases.along_side(bundle, read_side(side), 0.5)
    [from, "onto", to] => {
      Line.between(measures.place(from, bundle), measures.place(to, bundle))
        else fail Problem.same_places
    }
    [moved, "across", a, b] => {
      places = read_places([a, b, moved], bundle)
      creases.through(places[0], places[1], places[2]) else fail Problem.no_side
    }
    else => fail Problem.bad_fold
  }
}

fn read_pleats(words: [Str], bundle: Bounds) -> Folding {
  [word, "from", side] = words else fail Problem.bad_pleat
  if word.to_int() is some(count) and count >= 2 {
    from = read_side(side)
    return Folding { lines: creases.pleats(bundle, from, count), from }
  }

  fail BadWord { word, expected: "a count of 2 or more" }
}

fn read_triangles(words: [Str], bundle: Bounds) -> Folding {
  (triangle, from) = match words {
    ["45", "from", side] => (Triangle.right_angled, read_side(side))
    ["60", "from", side] => (Triangle.equilateral, read_side(side))
    else => fail Problem.bad_triangles
  }

  Folding { lines: creases.triangles(bundle, from, triangle), from }
}

fn read_side(word: Str) -> Side {
  Side.from_name(word) else fail BadWord { word, expected: "left, right, top or bottom" }
}

fn Draft.add_block(edit self, words: [Str], bundle: Bounds) {
  if words.size < 2 { fail Problem.bad_block }
  faces = words[0]
  if faces is not "front" | "back" | "both" {
    fail BadWord { word: faces, expected: "front, back or both" }
  }

  shape = read_shape(words[1..], bundle) else fail Problem.no_area
  if faces != "back" { @clamp.front.push(shape) }
  if faces != "front" { @clamp.back.push(shape) }
  @steps.push(:block)
}

// Returns none for a shape that has no area.
fn read_shape(words: [Str], bundle: Bounds) -> Shape? {
  match words {
    ["circle", center, radius] => :circle(measures.place(center, bundle), measures.length(radius))
    ["ring", center, from, to] => {
      (inner, outer) = (measures.length(from), measures.length(to))
      if inner < outer { :ring(measures.place(center, bundle), inner, outer) } else { none }
    }
    ["rectangle", _, _] => clamp.polygon(Bounds.around(read_places(words[1..], bundle)).corners())
    ["bar", from, to, width] => {
      clamp.bar(measures.place(from, bundle), measures.place(to, bundle), measures.length(width))
    }
    ["polygon", _, _, _, ..] => clamp.polygon(read_places(words[1..], bundle))
    else => fail Problem.bad_block
  }
}

fn read_places(words: [Str], bundle: Bounds) -> List<Point> {
  words.map(word => measures.place(word, bundle))
}

fn Draft.add_dip(edit self, time: DipTime) {
  @steps.push(:dip(Dip { cloth: @stack.cloth, folds: @folds, clamp: @clamp, time }))
}

fn Draft.take_off_blocks(edit self, words: [Str]) {
  if words.size > 1 { fail Problem.not_alone }
  if @steps.last() is not some(:dip(_) | :unclamp | :open) { fail Problem.not_dipped }
  @clamp = Clamp {}
}

fn read_time(word: Str) -> DipTime {
  if time.parse_duration(word) is some(dip_time) and dip_time >= 0s { return dip_time }
  fail BadWord { word, expected: "a time such as 90s, 10m or 1h30m" }
}
