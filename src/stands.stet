// Draws the stands around the origin. Lit seats cheer, and dark ones sleep on.
import markup
import ./house { House }
import ./seating { Seat, row_radius }
import ./svg { Point, gold, polar, short }

// A section has at least this many rows, so that the Pacific reads as empty and not as missing.
const least_rows = 4
const sleepy_blue: Str = "#56708b"

pub fn position(seat: Seat) -> Point { polar(row_radius(seat.row), seat.degrees) }

pub fn draw(seats: [Seat], house: House) -> Html {
  claim before spectator(at, is_lit) {
    any seat in seats {
      identical(at, position(seat)) and is_lit == house.lit.has(seat.city)
    }
  }

  claim spectator.calls.size == seats.size

  var glow = "", people = List<Html>()
  for seat in seats.sorted_by(seat => position(seat).y) {
    is_lit = house.lit.has(seat.city)
    if is_lit { glow.add("M{position(seat).pair()}h0") }
    people.push(spectator(position(seat), is_lit))
  }

  """
    <defs><g id="lit">{figure(true)}</g><g id="dark">{figure(false)}</g></defs>
    <filter id="glow" filterUnits="userSpaceOnUse" x="-640" y="-640" width="1280" height="1280"><feGaussianBlur stdDeviation="7"/></filter>
    {List.filled_by(seating.sections, section => benches(section, seats))}
    <path d="{glow}" stroke="#d9692c" stroke-width="17" stroke-linecap="round" opacity=".6" filter="url(#glow)"/>
    {people}
    """
}

fn spectator(at: Point, is_lit: Bool) -> Html {
  if is_lit {
    return "<use href='#lit' x='{short(at.x)}' y='{short(at.y)}'/>\n"
  }

  "<use href='#dark' x='{short(at.x)}' y='{short(at.y)}'/>\n"
}

pub fn figure(is_lit: Bool) -> Html {
  if is_lit {
    """
      <path d="M-3 5V2L-5-3L-3.8-3.4L-1.8 .4H1.8L3.8-3.4L5-3L3 2V5Z" fill="{gold}"/><circle cy="-2.4" r="2.4" fill="#fff3cf"/>
      """
  } else {
    """
      <g fill="{sleepy_blue}"><path d="M-4 5Q-4 .6 0 .6T4 5Z"/><circle cx=".7" cy="-1.6" r="2.4"/></g>
      """
  }
}

fn benches(section: Int, seats: [Seat]) -> Html {
  var rows = least_rows
  for seat in seats {
    if seat.section() == section { rows = max(rows, seat.row + 1) }
  }

  from = F64(section) * seating.section_degrees
  to = from + seating.section_degrees
  front = polar(row_radius(-1), to).pair()
  back = arc(row_radius(rows), from, to)
  """
    <path d="{back}L{front} {polar(row_radius(-1), from).pair()}Z" fill="#18273a" stroke="#33485f"/>
    <path d="{List.filled_by(rows, row => arc(row_radius(row), from + 0.8, to - 0.8)).join("")}" fill="none" stroke="#2f445c" stroke-width="2.5"/>
    <path d="{back}" fill="none" stroke="{if section % 2 == 0 { svg.red } else { svg.cream }}" stroke-width="4"/>
    """
}

fn arc(radius: F64, from: F64, to: F64) -> Text {
  "M{polar(radius, from).pair()}A{radius} {radius} 0 0 0 {polar(radius, to).pair()}"
}
