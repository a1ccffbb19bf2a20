// The folding steps, as an SVG sheet of panels.
import markup
import time
import ./clamp { Shape }
import ./creases { Side }
import ./crop { Crop }
import ./exposure { Depth }
import ./geometry { Bounds, Line, Point, point }
import ./measures { size_text }
import ./recipe { Recipe, Step }
import ./shade { DipTime }
import ./sketch { View }
import ./stack { Facet, Fold, Stack }

const panels_across = 3
const panel_width = 300
const panel_height = 340
const heading_height = 70

const style: Html = embed "diagram.html"

data Panel { title: Text, note: Text, drawing: Html }

// Passes the sheet to `add` a panel at a time, so that many dips don't add up in memory.
pub fn write<E>(plan: Recipe, add: fn([u8]) fails E) {
  add(opening(plan))
  var stack = Stack.new(plan.cloth), placed = 0
  for at in 0..plan.steps.size {
    for panel in panels_of(plan, at, edit stack) {
      add(place(panel, placed).xml())
      placed += 1
    }
  }

  add("</svg>\n")
}

// Returns all that comes before the panels. It leaves the `svg` element for `write` to close.
fn opening(plan: Recipe) -> Text {
  panels = List.filled_by(plan.steps.size, at => panel_count(plan.steps, at)).sum()
  width = panels_across * panel_width + 20
  height = heading_height + panels.ceil_div(panels_across) * panel_height
  sheet: Html = """
    <svg xmlns="http://www.w3.org/2000/svg" width="{width}" height="{height}" viewBox="0 0 {width} {height}">
    <title>Folding steps</title>
    {style}<rect class="paper" width="{width}" height="{height}"/>
    <text class="heading" x="20" y="36">Folding {size_text(plan.cloth)} of cloth</text>
    <path class="crease over" d="M560,31h44"/><text class="note" x="612" y="35">fold over</text>
    <path class="crease under" d="M700,31h44"/><text class="note" x="752" y="35">fold under</text>

    """
  sheet.xml()
}

fn panel_count(steps: [Step], at: Size) -> Size {
  match steps[at] {
    :fold(_, _, _) | :unclamp | :open => 1
    :block => 0
    :dip(_) => if follows_dip(steps, at) { 1 } else { 3 }
  }
}

// Draws one step, and does to the stack what that step does.
fn panels_of(plan: Recipe, at: Size, edit stack: Stack) -> List<Panel> {
  claim result.size == panel_count(plan.steps, at)

  match plan.steps[at] {
    :fold(words, folds, from) => {
      panel = folding_panel(words, folds, from, stack)
      stack.refold(folds)
      [panel]
    }
    :block => []
    :unclamp => [bundle_panel("unclamp", stack, stack.layers, [])]
    :open => {
      stack = Stack.new(plan.cloth)
      [bundle_panel("open", stack, stack.layers, [])]
    }
    :dip(dip) => {
      title = dip_title(dip_count(plan.steps[..at + 1]), dip_count(plan.steps), dip.time)
      if follows_dip(plan.steps, at) { return [opened_panel(title, stack)] }
      behind = stack.layers.reversed()
      [
        blocks_panel("blocks on the front", stack, stack.layers, dip.clamp.front),
        blocks_panel("blocks on the back, seen through", stack, behind, dip.clamp.back),
        opened_panel(title, stack),
      ]
    }
  }
}

fn dip_count(steps: [Step]) -> Int { steps.count(step => step is :dip(_)) }

// A dip that's straight after another doesn't show the same blocks again.
fn follows_dip(steps: [Step], at: Size) -> Bool { steps[..at].last() is some(:dip(_)) }

// The inner `svg` crops blocks that reach far past the bundle.
fn place(panel: Panel, at: Int) -> Html {
  x = 20 + at % panels_across * panel_width
  y = heading_height + at / panels_across * panel_height
  title = "{at + 1}. {panel.title}"
  """
    <g transform="translate({x},{y})">
    <text class="title" y="10" font-size="{title_size(title).to_fixed(2)}">{title}</text>
    <text class="note" y="28">{panel.note}</text>
    <rect class="frame" y="38" width="{sketch.side}" height="{sketch.side}" rx="6"/>
    <svg y="38" width="{sketch.side}" height="{sketch.side}">
    {panel.drawing}</svg>
    </g>

    """
}

// Shrinks a long title to fit its panel. A letter is about 0.6 as wide as its size.
fn title_size(title: Str) -> F64 {
  min(12.5, F64(panel_width - 10) / (0.6 * F64(title.char_count())))
}

fn describe(stack: Stack) -> Text {
  "{size_text(stack.bounds().extent())}, {stack.layers.size.with_noun("facet", "facets")}"
}

// Shows a step's creases, and which way its first flap goes.
fn folding_panel(title: Str, folds: [Fold], from: Side?, stack: Stack) -> Panel {
  (first, bundle) = (folds[0], stack.bounds())
  crop = Crop.of(bundle, from)
  window = crop.clip(bundle.corners())
  outlines = stack.layers.filter_map(facet => crop.shown_part(facet.outline))
  flap = parts_ahead(first.crease, outlines)

  // A tapered end may have none of the flap, and a wide pleat may land beyond the cut.
  grip = geometry.middle(
    if flap.is_empty() { first.crease.clip(window) } else { flap.flat_map(part => part) }
  )
  landing = crop.nearest_to(first.crease.mirror(grip))
  view = View.new(Bounds.around(window + [landing]))

  facets: List<Html> =
    stack.layers.filter_map(facet => view.facet_part(facet, try crop.shown_part(facet.outline)))
  lines: List<Html> = folds
    .filter(fold => crop.shows_crease(fold.crease, window))
    .map(fold => view.crease(fold, outlines))
  arrow = view.arrow(grip, landing, first.way)
  drawing: Html = "{facets}{view.flap(flap)}{lines}{arrow}{caption_of(crop)}"
  Panel { title, note: describe(stack), drawing }
}

fn parts_ahead(line: Line, outlines: [List<Point>]) -> List<List<Point>> {
  outlines.filter(outline => line.has_ahead(outline)).map(outline => line.clip(outline))
}

fn caption_of(crop: Crop) -> Html {
  match crop {
    :whole => ""
    :end(side, _) => sketch.caption("only the {side.name} end is shown")
  }
}

fn blocks_panel(title: Str, stack: Stack, layers: [Facet], shapes: [Shape]) -> Panel {
  bundle_panel(if shapes.is_empty() { "no {title}" } else { title }, stack, layers, shapes)
}

fn bundle_panel(title: Str, stack: Stack, layers: [Facet], shapes: [Shape]) -> Panel {
  view = View.new(stack.bounds())
  facets: List<Html> = layers.map(facet => view.facet(facet))
  blocks: List<Html> = shapes.map(shape => view.block(shape))
  Panel { title, note: describe(stack), drawing: "{facets}{blocks}" }
}

// Tints each facet by the layers that cover its middle. Its number in the stack wouldn't do, since
// flaps may lie side by side.
fn opened_panel(title: Str, stack: Stack) -> Panel {
  view = View.new(Bounds { low: point(0, 0), high: stack.cloth })
  depths = exposure.depths_for_tints(stack)
  facets: List<Html> = List.filled_by(depths.size, layer => {
    view.opened_facet(stack.layers[layer], tint_at(depths[layer], stack.layers.size))
  })

  Panel { title, note: "paler facets lay nearer the stack's middle", drawing: "{facets}" }
}

// A facet on a face has `face_tint`, and the tint falls evenly from there, at a rate of
// `fade_through_stack` for all the layers. No facet is as much as halfway in, so the palest
// keeps more than 0.05.
const face_tint = 0.9
const fade_through_stack = 1.7

fn tint_at(depth: Depth, layer_count: Size) -> F64 {
  counted_layers = min(layer_count, 2 * exposure.deepest + 1)  // Depths stop at `deepest`.
  face_tint - fade_through_stack * F64(depth) / F64(counted_layers)
}

fn dip_title(number: Int, count: Int, dip_time: DipTime) -> Text {
  if count == 1 { return "dip for {time_text(dip_time)}, and open" }
  "dip {number} of {count}, for {time_text(dip_time)}"
}

// Writes 10m and 2h, and not 10m0s and 2h0m0s.
fn time_text(dip_time: DipTime) -> Text {
  time.format_duration(dip_time).replace("m0s", "m").replace("h0m", "h")
}
