// The printer's inks, and the little geometry that every part of the picture needs.
import markup

pub const cream: Str = "#efdfb9"
pub const red: Str = "#b23a2c"
pub const navy: Str = "#22364d"
pub const gold: Str = "#e3a93c"
pub const teal: Str = "#3f7470"
pub const soot: Str = "#33241f"

pub data Point { x: F64, y: F64 }

pub data Area { left: F64, top: F64, width: F64, height: F64 }

pub fn Area.meets(self, other: Area) -> Bool {
  @left < other.left + other.width
    and other.left < @left + @width
    and @top < other.top + other.height
    and other.top < @top + @height
}

// Angles are in degrees, counterclockwise from the right, as longitude is when seen from above the
// North Pole.
pub fn polar(radius: F64, degrees: F64) -> Point {
  Point { x: radius * degrees.to_radians().cos(), y: -radius * degrees.to_radians().sin() }
}

// A tenth of a pixel is fine enough, and keeps the file small.
pub fn short(number: F64) -> F64 { number.round_to(1) + 0.0 }

pub fn Point.pair(self) -> Text { "{short(@x)} {short(@y)}" }

// Returns path data for a line through the points.
pub fn line(points: [Point]) -> Text { "M{points.map(point => point.pair()).join(" ")}" }

pub fn moved(to: Point, drawing: Html) -> Html {
  "<g transform='translate({to.pair()})'>{drawing}</g>"
}

pub fn scaled(to: Point, scale: F64, drawing: Html) -> Html {
  "<g transform='translate({to.pair()}) scale({scale.round_to(6)})'>{drawing}</g>"
}

pub fn five_pointed_star(center: Point, radius: F64, ink: Str) -> Html {
  corners = List.filled_by(10, step => {
    offset = polar(if step % 2 == 0 { radius } else { radius * 0.42 }, 90.0 + 36.0 * F64(step))
    Point { x: center.x + offset.x, y: center.y + offset.y }
  })

  "<path d='{line(corners)}Z' fill='{ink}'/>"
}

// Rays that spread from the origin.
pub fn sunburst(radius: F64, ink: Str) -> Html {
  rays = List.filled_by(24, step => {
    from = 15.0 * F64(step) - 3.75
    line([polar(0.0, 0.0), polar(radius, from), polar(radius, from + 7.5)])
  })

  "<path d='{rays.join("")}' fill='{ink}'/>"
}
