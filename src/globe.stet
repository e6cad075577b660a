// Draws the ring, which is the Earth seen from above the North Pole, centered on the origin.
import markup
import ./bill { Act }
import ./cities { City }
import ./house { House }
import ./sun { Spot }
import ./svg { Point, cream, gold, navy, polar, red, short, soot }

const map_radius = 222.0
pub const curb_radius = 244.0

// The map stops short of Antarctica. Parallels are evenly spaced from the pole to here.
const southern_edge = -64.0

// Asia is at the top, where the stands behind it have room to rise.
fn project(latitude: F64, longitude: F64) -> Point {
  polar(map_radius * (90.0 - latitude) / (90.0 - southern_edge), longitude)
}

fn place(spot: Spot) -> Point { project(spot.latitude(), spot.longitude()) }

// Day and night are shown as they were for the headliner.
pub fn draw(headliner: Act, house: House, tiny: Act?) -> Html {
  whale: Html = if tiny is some(act) { whale_at(place(act.water().spot)) } else { "" }
  """
    {curb()}
    <clipPath id="map"><circle r="{map_radius}"/></clipPath>
    <g clip-path="url(#map)">
    <circle r="{map_radius}" fill="#7fa9a0"/>
    {graticule()}
    <path d="{land()}" fill="{cream}" fill-rule="evenodd" stroke="{soot}" stroke-width=".9" stroke-linejoin="round"/>
    {night_and_dawn(sun.overhead(headliner.event.moment))}
    {lamps(house)}
    </g>
    {whale}

    """
}

fn curb() -> Html {
  middle = (map_radius + curb_radius) / 2.0
  stars =
    List.filled_by(24, hour => svg.five_pointed_star(polar(middle, 15.0 * F64(hour)), 7.0, cream))
  """
    <circle r="{curb_radius}" fill="{red}" stroke="{gold}" stroke-width="3"/>
    <circle r="{map_radius + 2.0}" fill="{gold}"/>
    {stars}
    """
}

fn graticule() -> Html {
  meridians =
    List.filled_by(12, step => svg.line([polar(0.0, 0.0), polar(map_radius, 30.0 * F64(step))]))
  var parallels = List<Html>()
  for latitude in [60.0, 30.0, 0.0, -30.0] {
    parallels.push("<circle r='{short(project(latitude, 0.0).x)}'/>")
  }

  "<g fill='none' stroke='{cream}' opacity='.45'><path d='{meridians.join("")}'/>{parallels}</g>"
}

const coasts: Str = embed "coasts.txt"

// In coasts.txt, a name with a colon starts a new outline.
fn land() -> Text {
  var outlines = List<List<Point>>()
  for line in coasts.lines().filter(line => not line.starts_with("#")) {
    (start, after_name) = line.cut(':')
    if after_name is not none { outlines.push([]) }
    for pair in (after_name else start).words() {
      [longitude, latitude] = pair.split(',').filter_map(number => number.to_float())
        else panic("a point of a coast is two numbers")
      outlines[outlines.size - 1].push(project(latitude, longitude))
    }
  }

  outlines.map(outline => "{svg.line(outline)}Z").join("")
}

// Returns how many degrees of longitude the day reaches on each side of noon, at this latitude.
fn half_day(latitude: F64, sun_above: Spot) -> F64 {
  cosine = -latitude.to_radians().tan() * sun_above.latitude().to_radians().tan()
  cosine.clamp(-1.0, 1.0).acos().to_degrees()  // Beyond these, the sun stays up or stays down.
}

// Returns the edges of the night, each from the pole to the map's edge.
fn sunrise_and_sunset(sun_above: Spot) -> (List<Point>, List<Point>) {
  latitudes = List.filled_by(155, step => 89.99 - F64(step))
  noon = sun_above.longitude()
  (
    latitudes.map(latitude => project(latitude, noon - half_day(latitude, sun_above))),
    latitudes.map(latitude => project(latitude, noon + half_day(latitude, sun_above))),
  )
}

fn night_and_dawn(sun_above: Spot) -> Html {
  (sunrise, sunset) = sunrise_and_sunset(sun_above)
  noon = sun_above.longitude()
  reach = half_day(southern_edge, sun_above)
  rim = List.filled_by(41, step => {
    polar(curb_radius, noon - reach - (360.0 - 2.0 * reach) * F64(step) / 40.0)
  })

  // Inside a polar day or night there's no sunrise to mark.
  polar_circle = project(90.0 - sun_above.latitude().abs(), 0.0).x
  dawn = svg.line(sunrise.filter(point => point.x.hypot(point.y) >= polar_circle))
  """
    <path d="{svg.line(sunrise + rim + sunset.reversed())}Z" fill="{navy}" opacity=".5"/>
    <g fill="none" stroke-linecap="round">
    <path d="{dawn}" stroke="{gold}" stroke-width="18" opacity=".55"/>
    <path d="{dawn}" stroke="#fff3cf" stroke-width="3"/>
    </g>
    {sun_at(place(sun_above))}
    """
}

fn sun_at(center: Point) -> Html {
  rays =
    List.filled_by(32, step => polar(if step % 2 == 0 { 25.0 } else { 15.0 }, 11.25 * F64(step)))
  svg.moved(center, """
    <g stroke="{red}" stroke-width="1.2" stroke-linecap="round" fill="{gold}">
    <path d="{svg.line(rays)}Z"/><circle r="13" fill="#f6d57e"/>
    <path d="M-7-3q2.5-3 5 0M2-3q2.5-3 5 0M-5 4q5 5 10 0" fill="none"/>
    </g>
    """)
}

fn lamps(house: House) -> Html {
  var dots = List<Html>()
  for city in City.all.filter(city => house.lit.has(city)) {
    at = project(city.latitude, city.longitude)
    dots.push("<circle cx='{short(at.x)}' cy='{short(at.y)}' r='2.2'/>")
  }

  "<g fill='{red}' stroke='#fff3cf' stroke-width='.7'>{dots}</g>"
}

// Marks the water that the tiny act played to.
fn whale_at(center: Point) -> Html { svg.moved(center, whale(navy)) }

pub fn whale(ink: Str) -> Html {
  """
    <path d="M-13 5C-16-6-4-7 2-2C5 1 9 1 10-3L7-7L11-6L15-8L13-3C13 3 8 6 3 6H-11Z" fill="{ink}" stroke="{cream}" stroke-width=".8"/>
    <path d="M-7-6q0-6-4-5M-7-6q0-6 4-5" fill="none" stroke="{ink}"/>
    <circle cx="-8" cy="1" r=".9" fill="{cream}"/>
    """
}
