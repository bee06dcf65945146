// Draws fixtures as a sheet of panels, in SVG. Only the picture is rounded to pixels.
import markup
import ./arrangements { Arrangement, Fixture }
import ./coverage { Coverage }
import ./geometry { Point, Polygon }
import ./holding { Contact }
import ./placing { Setup }
import ./rounding { Notation }
import ./trials { Trial }
import ./wording

// These are in pixels.
const board_size = 360
const margin = 20
const panel_height = 448
const legend_height = 44
const min_hole_spacing = 6.0

const max_columns = 3

pub data Panel { label: Text, title_notation: Notation, trial: read Trial, fixture: Fixture }

// The square of the board that a panel shows.
data View { left: F64, top: F64, zoom: F64 }

fn View.around(points: [Point]) -> View {
  (xs, ys) = (points.map(point => point.x).sorted(), points.map(point => point.y).sorted())
  last = points.size - 1
  side = F64(max(xs[last] - xs[0], ys[last] - ys[0])) * 1.25
  View {
    left: (F64(xs[0] + xs[last]) - side) / 2.0,
    top: (F64(ys[0] + ys[last]) + side) / 2.0,
    zoom: F64(board_size) / side,
  }
}

fn View.pixel(self, x: F64, y: F64) -> Text {
  "{((x - @left) * @zoom).to_fixed(1)},{((@top - y) * @zoom).to_fixed(1)}"
}

fn View.point(self, at: Point) -> Text { @pixel(F64(at.x), F64(at.y)) }

fn View.contact(self, at: Contact) -> Text {
  @pixel(F64(at.x) / F64(at.divisor), F64(at.y) / F64(at.divisor))
}

fn View.outline(self, shape: Polygon) -> Text {
  shape.corners().map(corner => @point(corner)).join(" ")
}

// Each row of holes is one dotted line. Holes that are too close to tell apart are left out.
fn holes(view: View, pitch: F64) -> Html {
  spacing = pitch * view.zoom
  if spacing < min_hole_spacing { return "" }
  x = (view.left / pitch).ceil() * pitch
  var y = (view.top / pitch).floor() * pitch, rows = ""
  while (view.top - y) * view.zoom <= F64(board_size) {
    rows.add("M{view.pixel(x, y)}H{board_size}")
    y -= pitch
  }

  "<path d='{rows}' stroke-dasharray='0 {spacing.to_fixed(3)}'/>"
}

fn push_arrow(view: View, contact: Contact) -> Html {
  degrees = F64(-contact.push_y).atan2(F64(contact.push_x)).to_degrees()
  transform = "translate({view.contact(contact)}) rotate({degrees.to_fixed(1)})"
  "<path transform='{transform}' d='M0-1H17V-5L27 0 17 5V1H0Z'/>"
}

fn board(setup: Setup, arrangement: Arrangement) -> Html {
  mount = arrangement.clamp.mount
  tip = arrangement.clamp.wrench.contact
  view = View.around(setup.outline.corners() + [mount])
  var areas = List<Html>(), pegs = List<Html>()
  for area in setup.cutter_areas { areas.push("<polygon points='{view.outline(area)}'/>") }
  for peg in [arrangement.a, arrangement.b, arrangement.c] {
    pegs.push("<circle transform='translate({view.point(peg.hole)})' r='6'/>")
    pegs.push(push_arrow(view, peg.wrench.contact))
  }

  """
    <rect class='plate' width='100%' height='100%' rx='6'/>
    <g class='holes'>{holes(view, F64(setup.pitch))}</g>
    <polygon class='part' points='{view.outline(setup.outline)}'/>
    <g class='cutter area'>{areas}</g>
    <g class='peg'>{pegs}</g>
    <path class='body' d='M{view.point(mount)}L{view.contact(tip)}'/>
    <circle class='body' transform='translate({view.point(mount)})' r='6'/>
    <g class='clamp'>{push_arrow(view, tip)}</g>
    """
}

// No character is wider than this in DejaVu Sans, as a caption and as a title in
// drawing_style.html. They're whole pixels, since some viewers round each character's width.
table widths_of(character: u8) -> (Int, Int) {
  ' ' or ',' or '.' or 'i' or 'l' => (4, 6)
  '(' or ')' or '[' or ']' or ':' => (5, 7)
  '-' or '/' or 'f' or 'r' or 't' => (5, 7)
  '0'..='9'                       => (8, 10)
  'a'..='l' or 'n'..='v'          => (8, 11)
  else                            => (12, 16)
}

fn caption_width(line: Str) -> Int { line.bytes.sum(character => widths_of(character).0) }
fn title_width(line: Str) -> Int { line.bytes.sum(character => widths_of(character).1) }

// A line of words, and the room that it needs in either notation. So --decimals moves nothing.
data TextLine { words: Text, width: Int }

fn TextLine.new(shown: Notation, measure: fn(Str) -> Int, write: fn(Notation) -> Text) -> TextLine {
  (exact, rounded) = (write(:fractions), write(:decimals))
  width = max(measure(exact), measure(rounded))
  TextLine { words: if shown is :decimals { rounded } else { exact }, width }
}

// Its title and its two captions. These are both what's measured and what's drawn.
fn Panel.lines(self, shown: Notation) -> [TextLine; 3] {
  (arrangement, scale) = (@fixture.arrangement, @trial.setup.scale)
  [
    TextLine(@title_notation, title_width, notation => {
      "{@label}: {wording.placement(@trial.placement, notation)}"
    }),
    TextLine(shown, caption_width, _ => wording.pegs(arrangement, scale)),
    TextLine(shown, caption_width, notation => {
      wording.clamp(arrangement.clamp.value, scale, notation)
    }),
  ]
}

// Every panel is as wide as its picture, or as the longest line on the sheet.
fn widest_panel(all_lines: [[TextLine; 3]]) -> Int {
  var widest = board_size
  for lines in all_lines {
    for line in lines { widest = max(widest, line.width) }
  }

  widest
}

fn Panel.draw(self, lines: [TextLine; 3], x: Int, y: Int) -> Html {
  [title, pegs, clamp] = lines
  arrangement = @fixture.arrangement
  """
    <g transform='translate({x},{y})'>
    <text class='title' y='18'>{title.words}</text>
    <svg y='28' width='{board_size}' height='{board_size}'>{board(@trial.setup, arrangement)}</svg>
    <text y='407'>{pegs.words}</text>
    <text y='424'>{clamp.words}</text>
    </g>

    """
}

const style: Html = embed "drawing_style.html"

const legend: Html = """
  <tspan class='peg'>Blue: pegs.</tspan>
  <tspan class='clamp' dx='4'>Orange: clamp.</tspan>
  <tspan class='cutter' dx='4'>Red: cutter.</tspan>
  <tspan dx='4'>Arrows: pushes.</tspan>
  """

pub fn sheet(panels: [Panel], notation: Notation, coverage: Coverage) -> Text {
  columns = panels.size.clamp(1, max_columns)
  all_lines = panels.map(panel => panel.lines(notation))
  panel_width = widest_panel(all_lines) + margin
  width = margin + columns * panel_width
  height = legend_height + panels.size.ceil_div(columns) * panel_height
  var drawn = List<Html>()
  for index, panel in panels {
    (column, row) = (index % columns, index / columns)
    (x, y) = (margin + column * panel_width, legend_height + row * panel_height)
    drawn.push(panel.draw(all_lines[index], x, y))
  }

  caption: Html = if panels.is_empty() { coverage.empty_caption() } else { legend }
  picture: Html = """
    <svg xmlns='http://www.w3.org/2000/svg'
      width='{width}' height='{height}' viewBox='0 0 {width} {height}'>
    {style}
    <rect width='100%' height='100%' fill='white'/>
    <text x='{margin}' y='26'>{caption}</text>
    {drawn}</svg>

    """
  picture.xml()
}
