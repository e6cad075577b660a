// Measures where the words of an SVG fall, and how large they are. It shares no code with what
// draws them.
import ./svg_text { attribute, decimals, number, unescaped }

data Point { x: F64, y: F64 }

// A transform that doesn't stretch. `along` is where it takes one step to the right.
data Placing { origin: Point, along: Point }

const unmoved = Placing { origin: Point { x: 0.0, y: 0.0 }, along: Point { x: 1.0, y: 0.0 } }

fn Placing.at(self, x: F64, y: F64) -> Point {
  Point { x: @origin.x + @along.x * x - @along.y * y, y: @origin.y + @along.y * x + @along.x * y }
}

// Returns none for a mirror or a stretch, which may hold no words.
fn Placing.after(self, transform: Str) -> Placing? {
  var placing = copy self
  for step in transform.split(')').filter(step => not step.is_blank()) {
    (name, arguments) = step.trim().cut('(')
    Placing { origin, along } = copy placing
    placing = match (name, decimals(arguments else "")) {
      ("translate", [x, y]) => Placing { origin: placing.at(x, y), along }
      ("scale", [k]) => Placing { origin, along: Point { x: along.x * k, y: along.y * k } }
      ("rotate", [degrees]) => placing.turned(degrees, 0.0, 0.0)
      ("rotate", [degrees, x, y]) => placing.turned(degrees, x, y)
      else => return none
    }
  }

  placing
}

fn Placing.turned(self, degrees: F64, x: F64, y: F64) -> Placing {
  along =
    Placing { ..unmoved, along: @along }.at(degrees.to_radians().cos(), degrees.to_radians().sin())
  Placing { origin: Placing { origin: @at(x, y), along }.at(-x, -y), along }
}

fn Placing.patch(self, left: F64, top: F64, right: F64, bottom: F64) -> Patch {
  Patch { corners: [@at(left, top), @at(right, top), @at(right, bottom), @at(left, bottom)] }
}

// A rectangle, which may be at an angle.
data Patch { corners: [Point; 4] }

fn Patch.has_all_outside_one_edge(self, other: Patch) -> Bool {
  [0, 1, 2, 3].any(n => {
    (a, b) = (@corners[n], @corners[(n + 1) % 4])
    other.corners.all(p => (b.x - a.x) * (p.y - a.y) <= (b.y - a.y) * (p.x - a.x))
  })
}

pub data Area { left: F64, top: F64, right: F64, bottom: F64 }

pub fn Area.holds(self, inner: Area) -> Bool {
  @left <= inner.left and inner.right <= @right and @top <= inner.top and inner.bottom <= @bottom
}

pub fn Area.meets(self, other: Area) -> Bool {
  @left < other.right and other.left < @right and @top < other.bottom and other.top < @bottom
}

fn around(patches: [Patch]) -> Area {
  far = F64.infinity()
  var area = Area { left: far, top: far, right: -far, bottom: -far }
  for patch in patches {
    for Point { x, y } in patch.corners {
      area = Area {
        left: min(area.left, x),
        top: min(area.top, y),
        right: max(area.right, x),
        bottom: max(area.bottom, y),
      }
    }
  }

  area
}

// Lines of one `group` are directly in the same element. `marks` are the accents of ornate type.
pub data Line {
  words: Text,
  size: F64,
  group: Int,
  area: Area,
  patches: List<Patch>,
  marks: List<Patch> = [],
}

pub fn area_of(lines: [Line]) -> Area { around(lines.flat_map(line => line.patches)) }

// `rectangles` has the tag of each.
pub data Survey { lines: List<Line>, rectangles: List<(Text, Area)> }

// Any other mark is an accent above its letter.
const cedilla: Str = "M0 100Q"

pub fn survey(svg: Str) -> Survey {
  var lines = List<Line>(), rectangles = List<(Text, Area)>(), is_in_ornate_line = false
  var open: List<(Int, Placing?)> = [(0, unmoved)]
  for index, piece in svg.split('<').list() {
    (tag, some(words)) = piece.cut('>') else continue
    name = tag.cut(' ').0
    if name == "/g" {
      open.truncate(open.size - 1)
      is_in_ornate_line = false
    }

    if not is_in_ornate_line and name is not "g" | "text" | "title" | "rect" { continue }
    (group, outer) = open[open.size - 1]
    found = outer?.after(attribute(tag, "transform") else "")
    if name == "g" { open.push((index, found)) }
    if name == "g" or open.size == 1 and name == "title" { continue }

    placing = found else panic("'{tag}' shouldn't be stretched")
    (x, y, scale) = (number(tag, "x"), number(tag, "y"), placing.along.x.hypot(placing.along.y))
    match name {
      "rect" => {
        patch = placing.patch(x, y, x + number(tag, "width"), y + number(tag, "height"))
        rectangles.push((tag, around([patch])))
      }
      // Times reaches this far above and below its baseline.
      "text" => {
        (size, half) = (number(tag, "font-size"), number(tag, "textLength") / 2.0)
        expect attribute(tag, "textLength") is not none
        patches: List<Patch> = [placing.patch(x - half, y - 0.8 * size, x + half, y + 0.22 * size)]
        lines.push(Line {
          words: unescaped(words),
          size: size * scale,
          group,
          area: around(patches),
          patches,
        })
      }
      // Ornate type has its words in a title, and then its letters, with 128 units to the em.
      "title" => {
        is_in_ornate_line = true
        lines.push(Line {
          words: unescaped(words),
          size: 128.0 * scale,
          group: open[open.size - 2].0,
          area: around([]),
          patches: [],
        })
      }
      "use" | "path" => {
        edit line = lines[lines.size - 1]
        line.patches.push(match (name, tag.contains(cedilla)) {
          ("use", _) => placing.patch(x, 0.0, 6.0 - x, 107.0)
          (_, true) => placing.patch(-11.0, 95.0, 19.0, 122.0)
          (_, false) => placing.patch(-21.0, -27.0, 21.0, -4.0)
        })

        if name == "path" { line.marks.push(line.patches[line.patches.size - 1]) }
        line.area = around(line.patches)
      }
      else => {}
    }
  }

  Survey { lines, rectangles }
}

fn Patch.meets(self, other: Patch) -> Bool {
  not @has_all_outside_one_edge(other) and not other.has_all_outside_one_edge(self)
}

fn Line.overprints(self, other: Line) -> Bool {
  @area.meets(other.area) and @patches.any(a => other.patches.any(b => a.meets(b)))
}

pub fn Line.has_blot(self) -> Bool {
  for index, mark in @marks {
    if @marks[..index].any(other => other.meets(mark)) { return true }
  }

  false
}

// Returns a complaint for each line that's outside `border`, under `least_size`, over another or
// blotted.
pub fn Survey.misprints(self, border: Area, least_size: F64) -> List<Text> {
  var found = List<Text>()
  for index, line in @lines {
    if not border.holds(line.area) { found.push("{line.words} is outside") }
    if line.size < least_size { found.push("{line.words} is too small") }
    if line.has_blot() { found.push("{line.words} has a blot") }
    for other in @lines[..index] {
      if line.overprints(other) { found.push("{line.words} is over {other.words}") }
    }
  }

  found
}

test "the surveyor finds each kind of misprint" {
  word = `font-size="10" textLength="40"`
  svg = """
    <text x="50" y="50" {word}>a</text>
    <text transform="translate(50 70) rotate(90)" {word}>b</text>
    <g transform="scale(0.5)"><text x="50" y="30" {word}>c</text></g>
    <text x="90" y="20" {word}>d</text>
    <text transform="translate(78 58) rotate(-45)" {word}>clear</text>
    """
  expect survey(svg).misprints(Area { left: 0.0, top: 0.0, right: 100.0, bottom: 100.0 }, 6.0)
    == ["b is over a", "c is too small", "d is outside"]
}
