// Plants a named flag among the seats of each city that the poster makes much of.
import markup
import unicode
import ./cities { City }
import ./seating { Seat }
import ./stands
import ./svg { Point, navy, paper, red, short }
import ./typesetting { Column, Face }

const cloth_height = 23.0

data Pennant { words: Text, foot: Point, top: F64, length: F64, is_lit: Bool }

// A flag flies away from the middle of the tent, where it's less likely to hide a neighbor's pole.
// At the far right it turns back, to keep clear of the sign there.
fn Pennant.flies_left(self) -> Bool { @foot.x < 0.0 or @foot.x > 320.0 }

fn Pennant.left(self) -> F64 {
  if @flies_left() { @foot.x - @length } else { @foot.x }
}

pub fn draw(billed: [City], regret: City?, seats: [Seat]) -> Html {
  pennants = plant(billed, regret, seats)
  Html.join(pennants.map(pennant => pole(pennant)) + pennants.map(pennant => flag(pennant)))
}

fn plant(billed: [City], regret: City?, seats: [Seat]) -> List<Pennant> {
  var wanted = Set.of(billed), planted = List<Pennant>()
  if regret is some(city) { wanted.add(city) }
  for city in wanted {
    is_lit = regret != city
    words = if is_lit { unicode.upper(city.title) } else { "{city.title}, missed" }
    foot = middle_seat(city, seats)
    length = 30.0 + (if is_lit { 10.0 } else { 6.6 }) * F64(words.char_count())
    var pennant = Pennant { words, foot, top: foot.y - 44.0, length, is_lit }
    while planted.any(other => overlaps(pennant, other)) { pennant.top -= 4.0 }
    planted.push(pennant)
  }

  planted
}

fn middle_seat(city: City, seats: [Seat]) -> Point {
  own = seats.filter(seat => seat.city == city).sorted_by(seat => seat.degrees)
  stands.position(own[own.size / 2])
}

fn overlaps(a: Pennant, b: Pennant) -> Bool {
  (a.top - b.top).abs() < cloth_height + 3.0
    and a.left() < b.left() + b.length
    and b.left() < a.left() + a.length
}

fn pole(pennant: Pennant) -> Html {
  """
    <path d="M{pennant.foot.pair()}V{short(pennant.top)}" stroke="{navy}" stroke-width="4.5"/>
    <path d="M{pennant.foot.pair()}V{short(pennant.top)}" stroke="{paper}" stroke-width="2"/>
    <circle cx="{short(pennant.foot.x)}" cy="{short(pennant.foot.y)}" r="3.5" fill="{paper}" stroke="{navy}"/>
    """
}

fn flag(pennant: Pennant) -> Html {
  direction = if pennant.flies_left() { -1.0 } else { 1.0 }
  length = short(pennant.length)
  var label = Column { center: direction * (length / 2.0 - 4.0), width: length - 20.0, bottom: 3.5 }
  style: typesetting.Style = if pennant.is_lit { :bold } else { :italic }
  label.print(pennant.words, Face { style, size: 15.0, ink: paper })
  half = cloth_height / 2.0
  svg.moved(Point { x: pennant.foot.x, y: pennant.top }, """
    <path d="M0 0H{length}l-9 {half} 9 {half}H0Z" transform="scale({direction} 1)" fill="{if pennant.is_lit { red } else { navy }}" stroke="{paper}" stroke-width="1.3"/>
    {label.drawing}
    """)
}
