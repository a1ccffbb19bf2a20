import ./geometry { point }
import ./samples { Move }

// Folds a cloth of 400 by 200 mm, and says what that makes.
fn outcome(lines: Str) -> Text {
  recipe = read("cloth 400 200\n{lines}\ndip 1m") catch mistake {
    return "{mistake.line else 0}: {mistake.message}"
  }

  stack = recipe.dips()[0].stack()
  bounds = stack.bounds()
  corner = "{measures.tenths(bounds.low.x)},{measures.tenths(bounds.low.y)}"
  "{stack.layers.size} in {measures.size_text(bounds.extent())} at {corner}"
}

expect outcome("") == "1 in 400 x 200 mm at 0,0"
expect outcome("fold over left") == "2 in 200 x 200 mm at 200,0"
expect outcome("fold under right # in half") == "2 in 200 x 200 mm at 0,0"
expect outcome("fold over top\r\n\r\nfold over bottom") == "4 in 400 x 50 mm at 0,100"
expect outcome("fold over 0,0 onto 100,0") == "2 in 350 x 200 mm at 50,0"
expect outcome("fold over left\nfold over 0,0 onto 50%,0") == "4 in 150 x 200 mm at 250,0"
expect outcome("fold over 100%,0 across 100,0 100,10") == "2 in 300 x 200 mm at -200,0"
expect outcome("fold over 0,0 across 100,0 100,10") == "2 in 300 x 200 mm at 100,0"
expect outcome("pleat 5 from right") == "5 in 80 x 200 mm at 0,0"
expect outcome("pleat 2 from top\ntriangles 45 from left") == "16 in 100 x 100 mm at 300,100"
expect outcome("pleat 2 from top\ntriangles 60 from left") == "16 in 115.5 x 100 mm at 346.4,100"

expect outcome("pleat 1 from top") == "2: expected a count of 2 or more, but found \"1\""
expect outcome("pleat 201 from top") == "2: these folds would be less than 1 mm apart"
expect outcome("pleat 3") == "2: {Problem.bad_pleat.message}"
expect outcome("triangles 50 from top") == "2: {Problem.bad_triangles.message}"
expect outcome("fold over 0,0 onto -10,0") == "2: the crease doesn't cross the bundle"

expect read(
  "cloth 100 100\nfold over 0,100 across 0,0 100,100\ntriangles 45 from left\ndip 2m"
) fails Mistake { line: 3, message: "the crease doesn't cross the bundle" }

expect outcome("\nfold over 5,5 onto 5,5") == "3: the two places are the same"
expect outcome("fold over 5,5 across 0,0 9,9") == "2: {Problem.no_side.message}"
expect outcome("fold up left") == "2: expected over or under, but found \"up\""
expect outcome(each("fold", "fold over", "fold over 1,1 2,2")) == "2: {Problem.bad_fold.message}"
expect outcome("cloth 1 1") == "2: a recipe has only one cloth"
expect outcome("iron") == "2: {Problem.unknown.message}"
expect read("# Nothing yet.") fails Mistake { line: none, .. }
expect read("fold over left") fails Mistake { line: 1, .. }
expect read("\u{feff}cloth 3 4\ndip 1m").cloth == point(3, 4)

test "on any bundle, triangles make just the creases that cross it, over and under by turns" (
  moves: List<Move>,
  side: Side,
) {
  (angle, triangle) = each(("45", Triangle.right_angled), ("60", Triangle.equilateral))
  var draft = Draft { stack: samples.folded(moves.first_items(2)).0 }
  if each(false, true) { draft.follow(["pleat", "3", "from", "top"]) }

  var stack = copy draft.stack, wanted = List<Fold>()
  for crease in creases.triangles(stack.bounds(), side, triangle) {
    offsets = stack.layers.flat_map(facet => facet.outline).map(corner => crease.offset(corner))
    if offsets.any(offset => offset > 0.001) and offsets.any(offset => offset < -0.001) {
      fold = Fold { crease, way: [Way.over, :under][wanted.size % 2] }
      stack.fold(fold)
      wanted.push(fold)
    }
  }

  words: List<Str> = ["triangles", angle, "from", side.name]
  if wanted.is_empty() {
    expect draft.follow(words) fails Missed {}
  } else {
    draft.follow(words)
    expect draft.steps.last() is some(:fold(_, drawn, _)) and drawn == wanted
    expect draft.folds.last_items(wanted.size) == wanted and draft.stack == stack
  }
}

test "blocks are measured on the folded bundle, and go on the faces that they name" {
  recipe = read("""
    cloth 400 200
    fold over left
    block front circle 50%,50% 20
    block back ring 0,0 5 8
    block both rectangle 10,10 0,0
    dip 1m
    """)
  square = clamp.polygon([point(200, 0), point(210, 0), point(210, 10), point(200, 10)])
    else panic("it has an area")
  expect recipe.dips()[0].clamp.front == [:circle(point(300, 100), 20), square]
  expect recipe.dips()[0].clamp.back == [:ring(point(200, 0), 5, 8), square]
}

expect outcome("block both bar 0,0 9,9 3\nfold over left") == "3: the folds come before the blocks"
expect outcome("block top circle 0,0 3") == "2: expected front, back or both, but found \"top\""
expect outcome(each("block", "block both polygon 0,0 1,1")) == "2: {Problem.bad_block.message}"

test "a block needs an area" {
  shape = each(
    "ring 0,0 5 5",
    "rectangle 0,0 0,9",
    "bar 1,1 1,1 5",
    "polygon 0,0 1,1 2,2",
    "polygon 10,10 50,10 50,50 50,10",
  )
  expect outcome("block both {shape}") == "2: the block has no area"
}

expect read("cloth 3 4\ndip 1h 30m").dips()[0].time == 90m
expect read("cloth 3 4") fails Mistake { line: none, message: "a recipe ends with: dip TIME" }

expect read("cloth 3 4\ndip 5m\nfold over left") fails Mistake {
  line: none,
  message: "a recipe ends with: dip TIME",
}

expect outcome(each("dip", "dip 10", "dip -1m")).starts_with("2: expected a time such as 90s")

// Says how many facets and blocks each dip has, on a cloth of 400 by 200 mm.
fn dips(lines: Str) -> List<(Int, Int, Int)> {
  read("cloth 400 200\n{lines}")
    .dips()
    .map(dip => (dip.stack().layers.size, dip.clamp.front.size, dip.clamp.back.size))
}

test "folds and blocks stay after a dip, and new ones join them" {
  expect dips("""
    fold over left
    dip 1m
    pleat 3 from top
    block both circle 0,0 9
    dip 1m
    dip 1m
    block back circle 9,9 9
    dip 1m
    """)
    == [(2, 0, 0), (6, 1, 1), (6, 1, 1), (6, 1, 2)]
}

test "unclamp leaves the folds, and open undoes them too" {
  first = "fold over left\nblock both circle 0,0 9\ndip 1m\n"
  expect dips(first + "unclamp\nfold over top\ndip 1m") == [(2, 1, 1), (4, 0, 0)]
  expect dips(first + "open\ndip 1m") == [(2, 1, 1), (1, 0, 0)]
  expect dips("dip 1m\nopen\nunclamp\nunclamp\nopen\nopen\ndip 1m") == [(1, 0, 0), (1, 0, 0)]
}

test "places are measured on the bundle as it lies after unclamp or open" {
  (word, center) = each(("unclamp", point(300, 10)), ("open", point(200, 10)))
  recipe =
    read("cloth 400 200\nfold over left\ndip 1m\n{word}\nblock front circle 50%,10 9\ndip 1m")
  expect recipe.dips()[1].clamp.front == [:circle(center, 9)]
}

test "unclamp and open stand alone, between dips, with nothing new that's undipped" {
  word = each("unclamp", "open")
  new = each("fold over left", "pleat 3 from top", "block back circle 0,0 9")
  expect outcome(word) == "2: {Problem.not_dipped.message}"
  expect outcome("{new}\n{word}") == "3: {Problem.not_dipped.message}"
  expect outcome("dip 1m\n{new}\n{word}") == "4: {Problem.not_dipped.message}"
  expect outcome("dip 1m\n{word} all") == "3: {Problem.not_alone.message}"
  expect read("cloth 3 4\ndip 1m\n{word}") fails Mistake { line: none, .. }
}

test "after a dip, a fold with a block on mentions unclamp" {
  lines = each("block back circle 0,0 9\ndip 1m", "dip 1m\nblock front circle 0,0 9")
  message = outcome("{lines}\n{each("fold over left", "triangles 45 from left")}")
  expect message.starts_with("4: ") and message.contains("unclamp")
}

const vocabulary: List<Text> = [
  "\npleat 3 from",
  "\ntriangles 60 from",
  "\nfold over",
  "\nfold under",
  "\nblock both polygon",
  "\nblock back bar",
  "\ndip 1m",
  "\nunclamp",
  "\nopen",
  "\n",
  "left",
  "top",
  "onto",
  "across",
  "0,0",
  "50%,50%",
  "100%,0",
  "1e6,-1e6",
  "0.001,0",
  "3",
  "é",
  "#",
]

test "any words make a recipe or a mistake" (picks: List<u8>) {
  words = picks.first_items(24).map(pick => vocabulary[Int(pick) % vocabulary.size])
  expect not outcome(words.join(" ")).is_empty()
}
