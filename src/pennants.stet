// Plants a named flag among the seats of each city that the poster makes much of.
import markup
import unicode
import ./cities { City }
import ./medium { Medium }
import ./seating { Seat }
import ./stands
import ./svg { Area, Point, cream, navy, red, short }
import ./typesetting { Column, Face }

const cloth_height = 23.0
const label_size = 15.0

data Pennant { words: Text, foot: Point, top: F64, length: F64, is_lit: Bool, flies_left: Bool }

fn Pennant.left(self) -> F64 {
  if @flies_left { @foot.x - @length } else { @foot.x }
}

// What the flags have to allow for: what their words are set on, how high they may fly, and what
// they mustn't hide.
pub data Limits { medium: Medium, roof: F64? = none, signs: List<Area> = [] }

fn Pennant.hides_a_sign(self, limits: Limits) -> Bool {
  cloth = Area { left: @left(), top: @top, width: @length, height: cloth_height }
  limits.signs.any(sign => sign.meets(cloth))
}

fn style(is_lit: Bool) -> typesetting.Style {
  if is_lit { :bold } else { :italic }
}

pub fn draw(billed: [City], regret: City?, seats: [Seat], limits: Limits) -> Html {
  pennants = plant(billed, regret, seats, limits)
  Html.join(
    pennants.map(pennant => pole(pennant)) + pennants.map(pennant => flag(pennant, limits.medium))
  )
}

fn plant(billed: [City], regret: City?, seats: [Seat], limits: Limits) -> List<Pennant> {
  var wanted = Set.of(billed), planted = List<Pennant>()
  if regret is some(city) { wanted.add(city) }
  for city in wanted {
    is_lit = regret != city
    words = if is_lit { unicode.upper(city.title) } else { "{city.title}, missed" }
    foot = middle_seat(city, seats)
    length = max(
      30.0 + (if is_lit { 10.0 } else { 6.6 }) * F64(words.char_count()),
      21.0 + typesetting.ems(words, style(is_lit)) * limits.medium.least_size(),
    )

    // A flag flies away from the middle of the tent, where it's less likely to hide a neighbor's
    // pole. At the far right it turns back, to keep clear of the sign there, and on paper it does
    // so for any sign.
    flies_left = foot.x < 0.0 or foot.x > 320.0
    var pennant = Pennant { words, foot, top: foot.y - 44.0, length, is_lit, flies_left }
    if pennant.hides_a_sign(limits) { pennant.flies_left = foot.x > 0.0 }

    // It's raised until it's clear, or lowered if it comes to the roof first.
    var step = -4.0
    while pennant.hides_a_sign(limits) or planted.any(other => overlaps(pennant, other)) {
      if limits.roof is some(roof) and pennant.top + step < roof { step = 4.0 }
      pennant.top += step
    }

    planted.push(pennant)
  }

  planted
}

fn middle_seat(city: City, seats: [Seat]) -> Point {
  own = seats.filter(seat => seat.city == city).sorted_by(seat => seat.degrees)
  stands.position(own[own.size / 2])
}

fn overlaps(a: Pennant, b: Pennant) -> Bool {
  (a.top - b.top).abs() < cloth_height + 3.0
    and a.left() < b.left() + b.length
    and b.left() < a.left() + a.length
}

fn pole(pennant: Pennant) -> Html {
  """
    <path d="M{pennant.foot.pair()}V{short(pennant.top)}" stroke="{navy}" stroke-width="4.5"/>
    <path d="M{pennant.foot.pair()}V{short(pennant.top)}" stroke="{cream}" stroke-width="2"/>
    <circle cx="{short(pennant.foot.x)}" cy="{short(pennant.foot.y)}" r="3.5" fill="{cream}" stroke="{navy}"/>
    """
}

fn flag(pennant: Pennant, medium: Medium) -> Html {
  direction = if pennant.flies_left { -1.0 } else { 1.0 }
  length = short(pennant.length)
  bottom = 3.5 - 0.6 * medium.growth(label_size)
  var label = Column {
    center: direction * (length / 2.0 - 4.0),
    width: length - 20.0,
    bottom,
    medium,
  }

  label.print(pennant.words, Face { style: style(pennant.is_lit), size: label_size, ink: cream })
  half = cloth_height / 2.0
  svg.moved(Point { x: pennant.foot.x, y: pennant.top }, """
    <path d="M0 0H{length}l-9 {half} 9 {half}H0Z" transform="scale({direction} 1)" fill="{if pennant.is_lit { red } else { navy }}" stroke="{cream}" stroke-width="1.3"/>
    {label.drawing}
    """)
}
