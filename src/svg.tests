// Works out what an SVG file paints, and where on the page. It calls nothing of the program's. It
// refuses all that it doesn't know, since an attribute such as `opacity` could hide anything.

pub data Point { x: F64, y: F64 }

pub fn Point.distance(self, other: Point) -> F64 { (@x - other.x).hypot(@y - other.y) }

// Positive if `to` is clockwise from `from`, as seen from here.
pub fn Point.turn(self, from: Point, to: Point) -> F64 {
  (from.x - @x) * (to.y - @y) - (from.y - @y) * (to.x - @x)
}

pub data Bounds { left: F64, top: F64, right: F64, bottom: F64 }

pub fn bounds_of(points: [Point]) -> Bounds {
  (xs, ys) = (points.map(point => point.x).sorted(), points.map(point => point.y).sorted())
  Bounds { left: xs[0], top: ys[0], right: xs[xs.size - 1], bottom: ys[ys.size - 1] }
}

pub fn Bounds.has(self, point: Point) -> Bool {
  @left < point.x < @right and @top < point.y < @bottom
}

pub fn Bounds.overlaps(self, other: Bounds) -> Bool {
  @left < other.right and other.left < @right and @top < other.bottom and other.top < @bottom
}

// One shape or one line of text. `points` outline it on the page, and `attributes` has those that
// it inherits as well as its own.
pub data Mark { tag: Text, attributes: Map<Text, Text>, points: List<Point>, text: Text }

pub fn Mark.get(self, name: Str) -> Text { @attributes.get(name) else "" }

// If so, its first word is at the right, and any punctuation that ends it is at the left.
pub fn Mark.is_right_to_left(self) -> Bool { @get("direction") == "rtl" }

pub fn Mark.bounds(self) -> Bounds { bounds_of(@points) }

pub fn Mark.center(self) -> Point {
  count = F64(@points.size)
  Point { x: @points.sum(point => point.x) / count, y: @points.sum(point => point.y) / count }
}

fn Mark.number(self, name: Str) -> F64 { number(@attributes.get(name) else "0") }

fn number(text: Str) -> F64 { text.to_float() else panic("the picture has a number here") }

fn numbers(text: Str) -> List<F64> { text.replace(",", " ").words().map(number) }

// `marks` are in the order that they're painted.
pub data Image { width: F64, height: F64, marks: List<Mark> }

const known_attributes = Set.of(
  """
    xmlns viewBox width height class transform points d x y cx cy r rx ry fill stroke stroke-width
    stroke-linecap stroke-linejoin font-family font-size font-weight font-style text-anchor
    direction
    """.words()
    .map(name => "{name}")
)

pub fn read(file: Str) -> Image {
  var image = Image { width: 0.0, height: 0.0, marks: [] }, open = List<Mark>()
  for piece in file.trim_prefix("<").split('<') {
    (tag, some(content)) = piece.cut('>') else panic("a tag is closed")
    if tag.strip_prefix("/") is some(name) {
      expect open.pop()?.tag == name and content.is_blank()
      continue
    }

    var mark = read_tag(tag.trim_suffix("/"), open.last()?.attributes else Map())
    mark.text = unescape(content.trim())
    expect open.is_empty() == (mark.tag == "svg")
    expect mark.text.is_empty() or mark.tag is "text" | "title"
    if not tag.ends_with("/") { open.push(mark) }
    if mark.tag == "svg" {
      expect mark.get("xmlns") == "http://www.w3.org/2000/svg"
      expect mark.get("viewBox") == "0 0 {mark.get("width")} {mark.get("height")}"
      image.width = mark.number("width")
      image.height = mark.number("height")
    } else if mark.tag is not "g" | "title" {
      mark.points = outline(mark).map(point => transform(point, mark.get("transform")))
      image.marks.push(mark)
    }
  }

  expect open.is_empty()
  image
}

fn read_tag(tag: Str, take attributes: Map<Text, Text>) -> Mark {
  (name, rest) = tag.cut(' ')
  parts = (rest else "").replace("\"", "'").split('\'').map(part => "{part}")
  for at in 0..parts.size - 1 by 2 {
    key = parts[at].trim().trim_suffix("=")
    expect known_attributes.has(key)
    outer = if key == "transform" { attributes.get(key) else "" } else { "" }
    attributes[key] = outer + parts[at + 1]
  }

  Mark { tag: name, attributes, points: [], text: "" }
}

const entities = [("&lt;", "<"), ("&gt;", ">"), ("&quot;", "\""), ("&#39;", "'"), ("&#13;", "\r")]

fn unescape(text: Str) -> Text {
  var plain: Text = text
  for (entity, char) in entities { plain = plain.replace(entity, char) }

  expect plain.count("&") == plain.count("&amp;")
  plain.replace("&amp;", "&")
}

// The last step of a list applies first.
fn transform(point: Point, steps: Str) -> Point {
  var moved = point
  for step in reverse steps.split(')').filter(step => not step.is_blank()) {
    (name, some(arguments)) = step.trim().cut('(') else panic("a transform has arguments")
    Point { x, y } = moved
    moved = match (name, numbers(arguments)[..]) {
      ("translate", [across, down]) => Point { x: x + across, y: y + down }
      ("scale", [factor]) => Point { x: x * factor, y: y * factor }
      ("scale", [across, down]) => Point { x: x * across, y: y * down }
      ("rotate", [degrees]) => rotate(moved, degrees, Point { x: 0.0, y: 0.0 })
      ("rotate", [degrees, across, down]) => rotate(moved, degrees, Point { x: across, y: down })
      else => panic("the transform is a known one")
    }
  }

  moved
}

fn rotate(point: Point, degrees: F64, pivot: Point) -> Point {
  (sine, cosine) = (degrees.to_radians().sin(), degrees.to_radians().cos())
  (x, y) = (point.x - pivot.x, point.y - pivot.y)
  Point { x: pivot.x + x * cosine - y * sine, y: pivot.y + x * sine + y * cosine }
}

fn outline(mark: Mark) -> List<Point> {
  match mark.tag {
    "polygon" => numbers(mark.get("points")).chunks(2).map(pair => Point { x: pair[0], y: pair[1] })
    "rect" =>
      corners(mark.number("x"), mark.number("y"), mark.number("width"), mark.number("height"))
    "circle" => oval(mark, mark.number("r"), mark.number("r"))
    "ellipse" => oval(mark, mark.number("rx"), mark.number("ry"))
    "path" => path_points(mark.get("d"))
    "text" => text_corners(mark)
    else => panic("the element is a known one")
  }
}

fn corners(x: F64, y: F64, width: F64, height: F64) -> List<Point> {
  [(0.0, 0.0), (width, 0.0), (width, height), (0.0, height)].map(((across, down)) => {
    Point { x: x + across, y: y + down }
  })
}

fn oval(mark: Mark, half_width: F64, half_height: F64) -> List<Point> {
  [(half_width, 0.0), (0.0, half_height), (-half_width, 0.0), (0.0, -half_height)].map(((x, y)) => {
    Point { x: mark.number("cx") + x, y: mark.number("cy") + y }
  })
}

// The end of each stroke, and the middle of each arc.
fn path_points(path: Str) -> List<Point> {
  var points = List<Point>(), spaced: Text = path
  for command in ["M", "L", "Q", "A", "Z"] { spaced = spaced.replace(command, ";{command}:") }
  for stroke in spaced.trim_prefix(";").split(';') {
    match (stroke[..1], numbers(stroke[2..])[..]) {
      ("M" | "L", [x, y]) | ("Q", [_, _, x, y]) => points.push(Point { x, y })
      ("A", [radius, other_radius, _, is_large, is_clockwise, x, y]) => {
        expect radius == other_radius and is_large == 0.0
        (from, to) = (points[points.size - 1], Point { x, y })
        points.extend([middle_of_arc(from, to, radius, is_clockwise == 1.0), to])
      }
      ("Z", []) => {}
      else => panic("the stroke is a known one")
    }
  }

  points
}

fn middle_of_arc(from: Point, to: Point, radius: F64, is_clockwise: Bool) -> Point {
  chord = from.distance(to)
  height = radius - (radius * radius - chord * chord / 4.0).sqrt()
  bulge = (if is_clockwise { height } else { -height }) / chord
  Point {
    x: (from.x + to.x) / 2.0 + bulge * (to.y - from.y),
    y: (from.y + to.y) / 2.0 - bulge * (to.x - from.x),
  }
}

// Arial's widths from the space to the z, in thousandths of the font's size.
const widths = [
  278, 278, 355, 556, 556, 889, 667, 191, 333, 333, 389, 584, 278, 333, 278, 278,
  556, 556, 556, 556, 556, 556, 556, 556, 556, 556, 278, 278, 584, 584, 584, 556,
  1015, 667, 667, 722, 722, 667, 611, 778, 722, 278, 500, 667, 556, 833, 722, 778,
  667, 778, 722, 667, 611, 722, 667, 944, 667, 667, 611, 278, 278, 278, 469, 556,
  333, 556, 556, 500, 556, 556, 278, 556, 556, 222, 222, 500, 222, 833, 556, 556,
  556, 556, 333, 500, 278, 556, 500, 722, 500, 500, 500,
]

// From the top of the capitals to the foot of a g. Bold letters are about a tenth wider.
fn text_corners(mark: Mark) -> List<Point> {
  size = mark.number("font-size")
  is_bold = mark.get("font-weight") == "bold"
  width = size * mark.text.char_list().sum(c => {
    F64(widths.get(Int(c) - 32) else 1000)
      / (if is_bold and not c.is_digit() { 900.0 } else { 1000.0 })
  })

  lead = match mark.get("text-anchor") {
    "middle" => width / 2.0
    "end" => if mark.is_right_to_left() { 0.0 } else { width }
    else => if mark.is_right_to_left() { width } else { 0.0 }
  }

  corners(mark.number("x") - lead, mark.number("y") - 0.72 * size, width, 0.93 * size)
}

fn points_of(shape: Str) -> List<(F64, F64)> {
  top = "<svg xmlns='http://www.w3.org/2000/svg' width='9' height='9' viewBox='0 0 9 9'>"
  read("{top}{shape}</svg>").marks[0].points.map(point => (point.x.round(), point.y.round()))
}

test "a shape's own transform applies first, and then its group's" {
  line = "<path d='M10 0L10 5' transform='rotate(90) scale(1 -1)'/>"
  expect points_of("<g transform=\"translate(100 200)\">{line}</g>")
    == [(100.0, 210.0), (105.0, 210.0)]
}

test "an arc bulges to the side that its flag says" {
  expect points_of("<path d='M0 10A10 10 0 0 1 20 10'/>")[1] == (10.0, 0.0)
  expect points_of("<path d='M0 10A10 10 0 0 0 20 10'/>")[1] == (10.0, 20.0)
}

test "text is measured by the font and the anchor that it inherits" {
  expect points_of("<g font-size='100' text-anchor='end'><text x='200' y='100'>A&amp;</text></g>")
    == [(67.0, 28.0), (200.0, 28.0), (200.0, 121.0), (67.0, 121.0)]
}

test "text that runs from right to left starts at its right, and ends at its left" {
  (anchor, left) = each(("start", 133.0), ("end", 200.0))
  text = "<text x='200' font-size='100' direction='rtl' text-anchor='{anchor}'>A</text>"
  expect points_of(text)[0].0 == left
}
