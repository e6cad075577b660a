// The picture in the middle of the poster: the inside of the tent, with its ring and its stands.
import markup
import ./bill { Bill }
import ./globe
import ./house { House }
import ./medium { Medium }
import ./pennants
import ./ringmaster
import ./seating
import ./stands
import ./svg { Area, Point, cream, gold, navy, polar, red, short }
import ./typesetting { Column, Face }

pub const width = 1100.0
pub const height = 1040.0

// The ring is below the middle, to leave room for the deep stands behind Asia.
const ring = Point { x: 550.0, y: 626.0 }

const flagged_turns = 3

pub fn draw(bill: Bill, house: House, medium: Medium) -> Html {
  seats = seating.plan()
  billed = bill.turns.first_items(flagged_turns).filter_map(turn => {
    if turn.venue is :city(city) { city } else { none }
  })

  """
    <clipPath id="tent"><rect width="{width}" height="{height}"/></clipPath>
    <g clip-path="url(#tent)">
    <rect width="{width}" height="{height}" fill="{navy}"/>
    {svg.moved(ring, svg.sunburst(900.0, "#29405a"))}
    {curtain()}<g transform="matrix(-1 0 0 1 {width} 0)">{curtain()}</g>
    {valance()}
    </g>
    {svg.moved(ring, stands.draw(seats, house))}
    {svg.moved(ring, globe.draw(bill.turns[0].act, house, bill.tiny))}
    {svg.moved(ring, Html.join(Gallery.all.map(gallery => sign(gallery, medium))))}
    {svg.moved(ring, pennants.draw(billed, house.regret(), seats, flag_limits(medium)))}
    {key(house, medium)}
    {svg.moved(Point { x: width - 122.0, y: height - 118.0 }, rosette(medium))}
    <rect width="{width}" height="{height}" fill="none" stroke="{gold}" stroke-width="4"/>

    """
}

// Only on paper do the flags keep under the roof and clear of the signs.
fn flag_limits(medium: Medium) -> pennants.Limits {
  match medium {
    :long_poster => pennants.Limits { medium }
    :paper(_) => {
      signs = Gallery.all.map(gallery => sign_area(gallery, medium))
      pennants.Limits { medium, roof: 20.0 - ring.y, signs }
    }
  }
}

// Signs behind the stands. `turn` is the lettering's angle, clockwise.
table Gallery       | words: Str                    | degrees: F64 | radius: F64 | turn: F64 {
  asia              | "A S I A"                     | 127.5        | 528.0       | -37.5
  pacific           | "T H E   P A C I F I C"       | 187.5        | 326.0       | -97.5
  americas          | "T H E   A M E R I C A S"     | 243.0        | 392.0       | 27.0
  europe_and_africa | "E U R O P E  &  A F R I C A" | -4.0         | 466.0       | 94.0
}

const sign_size = 15.0

fn Gallery.length(self) -> F64 { typesetting.ems(@words, :bold) * sign_size }

// On paper a sign is held to its length, so larger letters only stand closer together.
fn sign(gallery: Gallery, medium: Medium) -> Html {
  placing = "translate({polar(gallery.radius, gallery.degrees).pair()}) rotate({gallery.turn})"
  words = gallery.words.replace(" ", "\u{a0}")
  length: F64? = if medium is :paper(_) { short(gallery.length()) } else { none }
  """
    <text class="bold" transform="{placing}" font-size="{medium.legible(sign_size)}" fill="#a9b7b8" textLength="{length}">{words}</text>
    """
}

fn sign_area(gallery: Gallery, medium: Medium) -> Area {
  middle = polar(gallery.radius, gallery.degrees)
  along = polar(gallery.length() / 2.0, gallery.turn)
  up = polar(medium.legible(sign_size), gallery.turn + 90.0)
  (half_width, half_height) = (along.x.abs() + up.x.abs(), along.y.abs() + up.y.abs())
  Area {
    left: middle.x - half_width,
    top: middle.y - half_height,
    width: 2.0 * half_width,
    height: 2.0 * half_height,
  }
}

fn curtain() -> Html {
  """
    <path d="M0 0H262C236 190 130 330 36 400C56 500 62 620 46 760L0 790Z" fill="{red}" stroke="{gold}" stroke-width="4"/>
    <path d="M208 0C190 170 110 320 26 398M154 0C144 160 88 310 18 396M100 0C96 150 60 300 10 394M46 0C46 140 30 290 3 392M24 410C38 520 42 630 30 766M8 410C17 520 19 640 12 778" fill="none" stroke="#7e261f" stroke-width="7" stroke-linecap="round"/>
    <path d="M-4 384Q24 408 44 398V446" fill="none" stroke="{gold}" stroke-width="7" stroke-linejoin="round"/>
    <path d="M44 438l12 42h-24Z" fill="{gold}"/><circle cx="44" cy="443" r="8" fill="{gold}"/>
    """
}

fn valance() -> Html {
  var scallops = List<Html>()
  for index in 0..25 {
    scallops.push("""
      <path d="M{44 * index} 0v12a22 22 0 0 0 44 0V0" fill="{if index % 2 == 0 { cream } else { red }}"/>
      """)
  }

  "<g stroke='{gold}' stroke-width='2'>{scallops}</g>"
}

// Where its lettering has to be larger, the key grows upward and to the right.
fn key(house: House, medium: Medium) -> Html {
  note = Face { style: :italic, size: 16.0, ink: cream }
  growth = medium.growth(13.0)
  top = height - 132.0 - 6.0 * growth
  var column = Column {
    center: 150.0 + 4.0 * growth,
    width: 200.0 + 8.0 * growth,
    bottom: top,
    medium,
  }

  column.print("Their sun rose as you performed", note)
  column.skip(12.0)
  column.print(ringmaster.dark_seats(house), note)
  column.skip(14.0)
  column.print(
    "Up to {seating.millions_per_seat} million to a seat. The ring shows the dawn of the headline act.",
    Face { ..note, size: if growth > 0.0 { 13.0 } else { 20.0 }, ink: "#a9b7b8" },
  )
  """
    <g transform="translate(32 {top + 8.0 + 0.4 * growth}) scale(2)">{stands.figure(true)}</g>
    <g transform="translate(32 {top + 38.0 + growth}) scale(2)">{stands.figure(false)}</g>
    {column.drawing}
    """
}

fn rosette(medium: Medium) -> Html {
  points =
    List.filled_by(64, step => polar(if step % 2 == 0 { 98.0 } else { 87.0 }, 5.625 * F64(step)))
  var words = Column { center: 0.0, width: 124.0, bottom: -60.0, medium }
  words.print("An estimated", Face { style: :italic, size: 17.0, ink: navy })
  words.skip(2.0)
  words.print("EIGHT", Face { style: :ornate, size: 39.0, ink: red })
  words.print("BILLION", Face { style: :ornate, size: 34.0, ink: red })
  words.print("in the house", Face { style: :italic, size: 17.0, ink: navy })
  """
    <g transform="rotate(-9)"><path d="{svg.line(points)}Z" fill="{gold}"/>
    <circle r="80" fill="{cream}" stroke="{red}" stroke-width="3"/>{words.drawing}</g>
    """
}
