// The pen, the lettering and the paper that both plates share.
import markup
import unicode/wrapping
import ./geometry { Area, Point, Side, point }
import ./papers { Paper, sheet_height, sheet_width }
import ./times

pub const black = "#2b2420"
pub const red = "#b5121b"
pub const background = "#faf5e8"

// `spacing` is what's added after each letter, and `spacing_ems` is the same as a number.
pub table Face | style: Literal | weight: Literal | spacing: Literal | spacing_ems: F64 {
  roman        | "normal"       | "normal"        | "0"              | 0.0
  italic       | "italic"       | "normal"        | "0"              | 0.0
  bold         | "normal"       | "bold"          | "0"              | 0.0
  capitals     | "normal"       | "normal"        | "0.11em"         | 0.11
}

fn Face.cased(self, words: Str) -> Text {
  if self is :capitals { words.upper_ascii() } else { Text(words) }
}

pub type Anchor = start | middle | end

// The anchor that has a label run toward this side.
pub table running_to(side: Side) -> Anchor {
  :left  => :end
  :right => :start
}

// The viewer supplies the font, and may have no Times. So `textLength` has it fit the words to the
// width that they'd have in Times, and a label takes the same room in any face.
pub fn label(
  at: Point,
  words: Str,
  size: F64,
  face: Face = :roman,
  anchor: Anchor = :start,
  color: Str = black,
) -> Html {
  width = text_width(words, size, face)
  """
    <text x='{at.x.round_to(1)}' y='{at.y.round_to(1)}' font-size='{size}' font-style='{face.style}' font-weight='{face.weight}' letter-spacing='{face.spacing}' textLength='{width.round_to(1)}' lengthAdjust='spacingAndGlyphs' text-anchor='{anchor}' fill='{color}' stroke='none'>{face.cased(words)}</text>

    """
}

pub fn text_width(words: Str, size: F64, face: Face) -> F64 {
  var ems = 0.0
  for letter in face.cased(words).chars {
    (roman, italic, bold) = times.widths(letter)
    thousandths = match face {
      :roman | :capitals => roman
      :italic => italic
      :bold => bold
    }

    ems += F64(thousandths) / 1000.0 + face.spacing_ems
  }

  ems * size
}

pub fn wrap(words: Str, width: F64, size: F64, face: Face) -> List<Text> {
  wrapping.at_spaces(words, width, word => text_width(word, size, face))
}

// The room that a label takes: its width, and its reach above and below the baseline.
pub data Extent { width: F64, rise: F64, drop: F64 }

// A label that other marks have to keep off, so it can say where it is as well as draw itself.
// Without an `extent` of its own, it takes the room that its words need.
pub data Label {
  at: Point,
  words: Text,
  size: F64,
  face: Face,
  anchor: Anchor,
  extent: Extent? = none,
}

pub fn Label.draw(self, color: Str = black) -> Html {
  label(@at, @words, @size, @face, @anchor, color)
}

// Where a picture's own label is, once the picture is placed at `origin`.
pub fn Label.placed(self, origin: Point) -> Label {
  Label { ..self, at: origin.moved(@at.x, @at.y) }
}

pub fn Label.area(self) -> Area {
  Extent { width, rise, drop } = (@extent else @extent_of_words())
  right = match @anchor {
    :start => width / 2.0
    :middle => 0.0
    :end => -width / 2.0
  }

  Area { center: @at.moved(right, (drop - rise) / 2.0), width, height: rise + drop }
}

// The letters of DejaVu Serif, which is taller than Times, rise 0.76 em and drop 0.23.
fn Label.extent_of_words(self) -> Extent {
  Extent { width: text_width(@words, @size, @face), rise: 0.76 * @size, drop: 0.23 * @size }
}

// `at` is on the first line's baseline.
pub fn lines(
  at: Point,
  words: Str,
  width: F64,
  size: F64,
  face: Face,
  anchor: Anchor,
) -> List<Label> {
  var labels = List<Label>()
  for i, line in wrap(words, width, size, face) {
    labels.push(Label { at: at.moved(0.0, F64(i) * size * 1.22), words: line, size, face, anchor })
  }

  labels
}

pub fn paragraph(at: Point, words: Str, width: F64, size: F64, face: Face = :roman) -> Html {
  Html.join(lines(at, words, width, size, face, :start).map(line => line.draw()))
}

// Strokes SVG path data.
pub fn stroke(path: Str, width: F64, color: Str = black) -> Html {
  "<path d='{path}' stroke='{color}' stroke-width='{width}'/>\n"
}

// Fills SVG path data, and outlines it in black.
pub fn shape(path: Str, fill: Str, outline: F64 = 1.0) -> Html {
  "<path d='{path}' fill='{fill}' stroke-width='{outline}'/>\n"
}

// Returns path data for a closed shape with straight sides.
pub fn polygon(points: [Point]) -> Text { "M{points.map(corner => "{corner}").join("L")}Z" }

// Returns path data for a smooth line that rounds off the corners between these points.
pub fn curve(points: [Point]) -> Text {
  var path = "M{points[0]}"
  for i in 1..points.size - 1 {
    path.add("Q{points[i]} {points[i].toward(points[i + 1], 0.5)}")
  }

  "{path}L{points[points.size - 1]}"
}

// The same for a closed loop.
pub fn ring(points: [Point]) -> Text {
  var path = "M{points[points.size - 1].toward(points[0], 0.5)}"
  for i, corner in points {
    path.add("Q{corner} {corner.toward(points[(i + 1) % points.size], 0.5)}")
  }

  "{path}Z"
}

// Moves a drawing's origin to `at`.
pub fn placed(at: Point, parts: [Html]) -> Html { "<g transform='translate({at})'>\n{parts}</g>\n" }

// Has a browser print on a sheet of the plate's size, with no margins. Chromium's Custom margins
// overrule `margin`, and then `width` and `height` keep the plate whole, on a sheet that's larger.
// The sizes repeat `Paper`'s, because an Html can't interpolate anything into a style. A test below
// fails if the two ever differ.
table page_style(paper: Paper) -> Html {
  :a3 => "<style>@page \{ size: 420mm 297mm; margin: 0; width: 420mm; height: 297mm }</style>"
  :a4 => "<style>@page \{ size: 297mm 210mm; margin: 0; width: 297mm; height: 210mm }</style>"
}

// Returns a whole SVG file, with a ruled border. On A4 that's 4.4 mm from the edges, and a home
// printer can't reach the last 4.
pub fn sheet(title: Str, paper: Paper, parts: [Html]) -> Text {
  file: Html = """
    <svg xmlns='http://www.w3.org/2000/svg' width='{paper.width_mm}mm' height='{paper.height_mm}mm' viewBox='0 0 {sheet_width} {sheet_height}' font-family='Times New Roman, Liberation Serif, Times, serif' fill='none' stroke='{black}' stroke-linecap='round' stroke-linejoin='round'>
    <title>{title}</title>
    {page_style(paper)}
    <rect width='{sheet_width}' height='{sheet_height}' fill='{background}' stroke='none'/>
    <rect x='26' y='26' width='{sheet_width - 52}' height='{sheet_height - 52}' stroke-width='2.4'/>
    <rect x='32' y='32' width='{sheet_width - 64}' height='{sheet_height - 64}' stroke-width='0.6'/>
    {parts}</svg>

    """
  file.xml()
}

expect wrap("one two three", 40.0, 10.0, :roman) == ["one two", "three"]
expect label(point(0.0, 0.0), "Basket C", 17.0, :bold).text().contains("textLength='65.6'")
expect label(point(0.0, 0.0), "Wash & Go", 10.0, :capitals).text().contains(">WASH &amp; GO<")
expect curve([point(0.0, 0.0), point(4.0, 0.0), point(4.0, 4.0)]) == "M0 0Q4 0 4 2L4 4"
expect sheet("A3", :a3, []).contains("width='420mm' height='297mm' viewBox='0 0 1680 1188'")
expect sheet("A4", :a4, []).contains("width='297mm' height='210mm' viewBox='0 0 1680 1188'")

test "a plate asks to be printed on a sheet of its own size" (paper: Paper) {
  (width, height) = ("{paper.width_mm}mm", "{paper.height_mm}mm")
  rule = "size: {width} {height}; margin: 0; width: {width}; height: {height}"
  expect sheet("", paper, []).contains("<style>@page \{ {rule} }</style>")
}
