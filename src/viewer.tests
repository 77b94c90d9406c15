// Works out where an SVG file's marks land on paper, in millimeters. It knows just the SVG that the
// sheets use, and panics at anything else, which might move or hide a mark.

pub data Point { x: F64, y: F64 }
pub data Area { left: F64, top: F64, right: F64, bottom: F64 }
pub type Shape = rect | circle | line | text

// A text's area is just the point that it's anchored at, since its extent depends on the font.
pub data Mark {
  shape: Shape,
  area: Area,
  fill: Text,
  is_stroked: Bool,
  is_upright: Bool,
  words: Text,
}

pub data Page { area: Area, marks: List<Mark> }

// Allows for rounding in floats, and no more.
pub fn is_near(length: F64, other: F64) -> Bool { (length - other).abs() < 0.000001 }

fn Area.between(a: Point, b: Point) -> Area {
  Area { left: min(a.x, b.x), top: min(a.y, b.y), right: max(a.x, b.x), bottom: max(a.y, b.y) }
}

pub fn Area.width(self) -> F64 { @right - @left }
pub fn Area.height(self) -> F64 { @bottom - @top }

pub fn Area.center(self) -> Point {
  Point { x: (@left + @right) / 2.0, y: (@top + @bottom) / 2.0 }
}

pub fn Area.matches(self, other: Area) -> Bool {
  is_near(@left, other.left)
    and is_near(@top, other.top)
    and is_near(@right, other.right)
    and is_near(@bottom, other.bottom)
}

pub fn Area.is_centered_on(self, other: Area) -> Bool {
  is_near(@center().x, other.center().x) and is_near(@center().y, other.center().y)
}

pub fn Area.has(self, point: Point) -> Bool {
  @left < point.x < @right and @top < point.y < @bottom
}

pub fn Area.surrounds(self, inner: Area) -> Bool {
  @left < inner.left and inner.right < @right and @top < inner.top and inner.bottom < @bottom
}

pub fn Area.touches(self, other: Area) -> Bool {
  @left <= other.right and other.left <= @right and @top <= other.bottom and other.top <= @bottom
}

// Where an element's origin is on the paper, and which way its two axes run.
data Frame {
  origin: Point = Point { x: 0.0, y: 0.0 },
  across: Point = Point { x: 1.0, y: 0.0 },
  down: Point = Point { x: 0.0, y: 1.0 },
}

fn Point.times(self, factor: F64) -> Point { Point { x: @x * factor, y: @y * factor } }

fn Frame.at(self, x: F64, y: F64) -> Point {
  Point { x: @origin.x + x * @across.x + y * @down.x, y: @origin.y + x * @across.y + y * @down.y }
}

fn Frame.moved(self, x: F64, y: F64) -> Frame { Frame { ..self, origin: @at(x, y) } }

fn Frame.scaled(self, x: F64, y: F64) -> Frame {
  Frame { ..self, across: @across.times(x), down: @down.times(y) }
}

fn Frame.rotated(self, degrees: F64) -> Frame {
  axes = Frame { across: @across, down: @down }
  (sine, cosine) = (degrees.to_radians().sin(), degrees.to_radians().cos())
  Frame { ..self, across: axes.at(cosine, sine), down: axes.at(-sine, cosine) }
}

fn Frame.transformed(self, transform: Str) -> Frame {
  var frame = self
  for step in transform.split(')') {
    if step.is_blank() { continue }
    (name, some(arguments)) = step.trim().cut('(') else panic("not a transform")
    frame = match (name, arguments.words().map(word => number(word))) {
      ("translate", [x, y]) => frame.moved(x, y)
      ("scale", [x, y]) => frame.scaled(x, y)
      ("rotate", [degrees, x, y]) => frame.moved(x, y).rotated(degrees).moved(-x, -y)
      else => panic("unknown transform")
    }
  }

  frame
}

fn number(text: Str) -> F64 { text.to_float() else panic("not a number") }

data Tag { name: Str, attributes: List<(Str, Str)> }

fn Tag.parse(source: Str) -> Tag {
  (name, rest) = source.cut(' ')
  var attributes = List<(Str, Str)>(), left = rest else ""
  while left.cut('=') is (before, some(quoted)) {
    (value, some(after)) = quoted[1..].cut_text(quoted[..1]) else panic("no closing quote")
    if not is_known(name, before.trim()) { panic("unknown attribute") }
    attributes.push((before.trim(), value))
    left = after
  }

  Tag { name, attributes }
}

table is_known(tag: Str, attribute: Str) -> Bool {
  "svg"           | "xmlns" or "viewBox" or "overflow" or "font-family" or "style" => true
  "svg" or "rect" | "x" or "y" or "width" or "height" or "rx" => true
  "g"             | "transform" or "shape-rendering"          => true
  "g"             | _                                         => false
  "circle"        | "cx" or "cy" or "r"                       => true
  "path"          | "d"                                       => true
  "text"          | "x" or "y" or "font-size" or "font-weight" or "text-anchor" => true
  _               | "fill" or "stroke" or "stroke-width"      => true
  _               | _                                         => false
}

fn Tag.get(self, name: Str) -> Str? { @attributes.first_where(pair => pair.0 == name)?.1 }

fn Tag.length(self, name: Str) -> F64 { number(@get(name) else "0") }

// The width and height of an `svg`. Only the outermost has units.
fn Tag.size(self, unit: Str) -> Point {
  x = number(@get("width")?.strip_suffix(unit) else panic("no width in that unit"))
  y = number(@get("height")?.strip_suffix(unit) else panic("no height in that unit"))
  Point { x, y }
}

fn Frame.viewport(self, tag: Tag, size: Point) -> Frame {
  ["0", "0", width, height] =
    (tag.get("viewBox") else "").words().list() else panic("unknown viewBox")
  scale = size.x / number(width)
  if not is_near(scale, size.y / number(height)) { panic("the viewBox has another shape") }
  @moved(tag.length("x"), tag.length("y")).scaled(scale, scale)
}

// Returns the straight lines of a path, but for the one that closes it.
fn Frame.lines(self, path: Str) -> List<Area> {
  var steps = copy path, found = List<Area>(), x = 0.0, y = 0.0
  for command in ["M", "H", "V", "h", "v", "z"] { steps = steps.replace(command, ";{command} ") }
  for step in steps.split(';') {
    from = @at(x, y)
    match step.words().list() {
      [] | ["z"] => continue
      ["M", to_x, to_y] => {
        x = number(to_x)
        y = number(to_y)
        continue
      }
      ["H", to] => x = number(to)
      ["V", to] => y = number(to)
      ["h", length] => x += number(length)
      ["v", length] => y += number(length)
      else => panic("unknown path")
    }

    found.push(Area.between(from, @at(x, y)))
  }

  found
}

fn Frame.shapes(self, tag: Tag) -> List<(Shape, Area)> {
  (x, y) = (tag.length("x"), tag.length("y"))
  match tag.name {
    "rect" => [
      (:rect, Area.between(@at(x, y), @at(x + tag.length("width"), y + tag.length("height")))),
    ]
    "circle" => {
      circle = @moved(tag.length("cx"), tag.length("cy")).scaled(tag.length("r"), tag.length("r"))
      [(:circle, Area.between(circle.at(-1.0, -1.0), circle.at(1.0, 1.0)))]
    }
    "path" => @lines(tag.get("d") else "").map(line => (Shape.line, line))
    "text" => [(:text, Area.between(@at(x, y), @at(x, y)))]
    "svg" | "g" | "title" => []
    else => panic("unknown element")
  }
}

pub fn view(svg: Str) -> Page {
  var paper = Point { x: 0.0, y: 0.0 }, marks = List<Mark>(), open = List<(Str, Frame)>()
  for piece in svg.trim_prefix("<").split('<') {
    (source, some(words)) = piece.cut('>') else panic("a tag doesn't end")
    if source.strip_prefix("/") is some(name) {
      if open.pop()?.0 != name { panic("the tags don't nest") }
      continue
    }

    tag = Tag.parse(source)
    var frame = (open.last()?.1 else Frame {}).transformed(tag.get("transform") else "")
    if open.is_empty() { paper = tag.size("mm") }
    if tag.name == "svg" {
      frame = frame.viewport(tag, if open.is_empty() { paper } else { tag.size("") })
    }

    for (shape, area) in frame.shapes(tag) {
      marks.push(Mark {
        shape,
        area,
        fill: tag.get("fill") else "inherit",
        is_stroked: (tag.get("stroke") else "none") != "none" and tag.length("stroke-width") > 0.0,
        is_upright: frame.across.x > frame.across.y.abs() and frame.down.y > frame.down.x.abs(),
        words: words.trim(),
      })
    }

    if not source.ends_with("/") { open.push((tag.name, frame)) }
  }

  if not open.is_empty() { panic("a tag isn't closed") }
  Page { area: Area { left: 0.0, top: 0.0, right: paper.x, bottom: paper.y }, marks }
}

test "a mark goes through its last transform first, and then through each viewBox" {
  page = view("""
    <svg width="100mm" height="200mm" viewBox="0 0 50 100">
    <svg x="10" y="20" width="30" height="30" viewBox="0 0 10 10">
    <g transform="rotate(90 5 5) translate(10 0) scale(-1 1)"><rect x="1" width="2" height="1"/></g>
    </svg></svg>
    """)
  expect page.marks.size == 1 and not page.marks[0].is_upright
  expect page.marks[0].area.matches(Area { left: 74.0, top: 82.0, right: 80.0, bottom: 94.0 })
}
