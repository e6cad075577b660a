// The picture in the middle of the poster: the inside of the tent, with its ring and its stands.
import markup
import ./bill { Bill }
import ./globe
import ./house { House }
import ./seating
import ./stands
import ./svg { Point, navy }

pub const width = 1080.0
pub const height = 1020.0

// The ring is off center, to leave room for the deepest stands.
const ring = Point { x: 530.0, y: 610.0 }

pub fn draw(bill: Bill, house: House) -> Html {
  seats = seating.plan()
  """
    <rect width="{width}" height="{height}" fill="{navy}"/>
    {svg.moved(ring, stands.draw(seats, house))}
    {svg.moved(ring, globe.draw(bill.turns[0].act, house, bill.tiny))}

    """
}
