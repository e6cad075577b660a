// Lays out the poster from top to bottom. It's as long as its bill needs.
import markup
import unicode
import ./big_top
import ./bill { Act, Bill, Turn }
import ./globe
import ./house { House, is_house_of }
import ./medium { Medium }
import ./ornament { frame_width }
import ./pennants
import ./ringmaster
import ./stands
import ./star { Star }
import ./svg { Point, navy, red, soot, teal }
import ./typesetting { Column, Face, Style }
import ./wood_type

pub const text_width = 1020.0

// The ranks below the headliner. `names` is how many of an act's other cities are listed.
pub table Rank | across: Size | style: Style | deed_size: F64 | venue_size: F64 | note_size: F64
    | names: Size {
  featured   | 2 | :ornate | 50.0 | 42.0 | 17.0 | 2
  supporting | 3 | :bold   | 24.0 | 22.0 | 15.0 | 0
  company    | 4 | :bold   | 16.0 | 14.0 | 12.5 | 0
}

const supporting_turns = 6

// The headliner is at place 0.
pub fn rank_at(place: Int) -> Rank {
  if place <= Rank.featured.across { return :featured }
  if place <= Rank.featured.across + supporting_turns { :supporting } else { :company }
}

// Returns where the rank of the turn at `place` ends, but looks no further than `limit`.
pub fn rank_end(place: Size, limit: Int) -> Size {
  claim place < result <= max(limit, place + 1)

  rank = rank_at(place)
  var end = place + 1
  while end < limit and rank_at(end) == rank { end += 1 }
  end
}

// `unbilled` is the rest of the log, which only has a say in the regret and the key.
pub fn draw(acts: [Act], star: Star?, unbilled: [Act]) -> Text {
  require not acts.is_empty()

  // Each turn of the bill is set once and in order, and then its tiny act.
  claim before print_headliner(_, turn, _) { turn == bill.draw_up(acts).turns[0] }
  claim before print_undercard(_, turns) { turns == bill.draw_up(acts).turns[1..] }
  claim before print_tiny_act(_, act) { bill.draw_up(acts).tiny == act }
  claim print_headliner.calls.size == 1 and print_undercard.calls.size == 1
  claim print_tiny_act.calls.size == min(acts.size - 1, 1)

  // The flags, the ring's sky and the whale are drawn from that bill too.
  claim before big_top.draw(shown, _, _) { shown == bill.draw_up(acts) }

  // The seats, the lamps, the missed flag and the foot all show the same house.
  claim before stands.draw(_, house) { is_house_of(house, acts, unbilled) }
  claim before globe.draw(_, house, _) { is_house_of(house, acts, unbilled) }
  claim before pennants.draw(_, missed, _, _) { missed == House(acts, unbilled).regret() }
  claim before ringmaster.takings(house) { is_house_of(house, acts, unbilled) }
  claim before ringmaster.regret(house) { is_house_of(house, acts, unbilled) }
  claim stands.draw called and globe.draw called and pennants.draw called and print_foot called

  playbill = bill.draw_up(acts)
  Bill { turns, tiny } = playbill
  house = House(acts, unbilled)
  var page = Column {
    center: frame_width / 2.0,
    width: text_width,
    bottom: 70.0,
    medium: :long_poster,
  }

  print_masthead(edit page)
  if star is some(who) { print_star(edit page, who, acts) }
  print_headliner(edit page, turns[0])
  glory = Point { x: page.center, y: page.bottom.ceil() + 30.0 }
  print_big_top(edit page, playbill, house)
  print_undercard(edit page, turns[1..])
  if tiny is some(act) { print_tiny_act(edit page, act) }
  print_foot(edit page, house)

  height = (page.bottom + 68.0).ceil()
  Layers { under, over } = Layers(height, glory)
  document: Html = """
    <svg xmlns="http://www.w3.org/2000/svg" viewBox="0 0 {frame_width} {height}" role="img">
    <title>Your Audience Was Waking</title>
    <desc>{ringmaster.announce(turns[0])}.</desc>
    {under}{page.drawing}{over}</svg>

    """
  document.xml()
}

// What goes under the print and over it. They don't hold the print, which would copy a long bill.
pub data Layers { under: Html, over: Html }

// The sun's rays spread from `glory`.
pub fn Layers.new(height: F64, glory: Point) -> Layers {
  Layers {
    under: "{typesetting.style_sheet}\n{wood_type.type_case()}\n{ornament.blank(height, glory)}\n",
    over: "\n{ornament.weather(height)}",
  }
}

spec fn was_printed(text: Str) -> Bool {
  any Column.print(_, words, _) returned _ { words == text }
    or any Column.print_run_in(_, _, _, words, _) returned _ { words == text }
}

pub fn print_title(edit page: Column) {
  crown = Point { x: page.center, y: page.bottom + 60.0 }
  page.drawing.add(wood_type.line("YOUR AUDIENCE WAS WAKING", crown, 64.0, navy, radius: 1500.0))
  page.skip(102.0)
}

pub fn print_masthead(edit page: Column) {
  print_title(edit page)
  page.print("Whenever you were up alone, it was dawn for somebody", Face {
    style: :italic,
    size: 23.0,
    ink: soot,
  })

  page.skip(10.0)
  page.print("THE MANAGEMENT PROUDLY PRESENTS", Face { style: :bold, size: 20.0, ink: teal })
  page.skip(20.0)
}

pub fn print_name(edit page: Column, star: Star) {
  page.print(ringmaster.capitals(star.name), Face { style: :ornate, size: 76.0, ink: navy })
}

pub fn print_star(edit page: Column, star: Star, acts: [Act]) {
  claim was_printed(ringmaster.capitals(star.name)) and was_printed(ringmaster.run(acts))

  print_name(edit page, star)
  page.print(ringmaster.run(acts), Face { style: :italic, size: 23.0, ink: soot })
  page.skip(20.0)
}

pub const headline_size = 120.0

pub fn print_headliner(edit page: Column, turn: Turn, largest: F64 = headline_size) {
  claim was_printed(ringmaster.deed_in_capitals(turn.act))
  claim was_printed(unicode.upper(ringmaster.name(turn.venue)))
  claim was_printed(ringmaster.crowd(turn, 3)) and was_printed(ringmaster.when_and_encores(turn))

  deed = ringmaster.deed_in_capitals(turn.act)
  size = if deed.char_count() > 70 { min(66.0, largest) } else { largest }
  page.print(deed, Face { style: :ornate, size, ink: red })
  page.skip(8.0)
  for direction in [1.0, -1.0] {
    tip = Point { x: page.center - direction * 280.0, y: page.bottom + 20.0 }
    page.drawing.add(ornament.fist(tip, direction))
  }

  page.print(ringmaster.before(turn.venue), Face { style: :italic, size: 40.0, ink: soot })
  page.skip(6.0)
  page.print(unicode.upper(ringmaster.name(turn.venue)), Face {
    style: :ornate,
    size: 150.0,
    ink: navy,
  })

  page.print(ringmaster.crowd(turn, 3), Face { style: :bold, size: 23.0, ink: red })
  page.print(ringmaster.when_and_encores(turn), Face { style: :italic, size: 20.0, ink: soot })
  page.skip(24.0)
}

fn print_big_top(edit page: Column, playbill: Bill, house: House) {
  corner = Point { x: page.center - big_top.width / 2.0, y: page.bottom }
  page.drawing.add(svg.moved(corner, big_top.draw(playbill, house, page.medium)))
  page.skip(big_top.height + 30.0)
}

fn print_undercard(edit page: Column, turns: [Turn]) {
  claim before set_turn(turn, _, _, _, _) { turns.get(set_turn.calls.size) == turn }
  claim set_turn.calls.size == turns.size

  var done = 0
  while done < turns.size {
    invariant 0 <= done <= turns.size and set_turn.calls.size == done

    place = 1 + done
    rank = rank_at(place)
    end = rank_end(place, place + min(rank.across, turns.size - done))
    spacing = Spacing { width: page.width, gutter: 30.0, gap: rank.note_size * 1.2, scale: 1.0 }
    print_row(edit page, turns[done..end - 1], place, spacing)
    done = end - 1
    if done == turns.size or rank_at(end) != rank { print_rule(edit page) }
  }
}

pub fn print_rule(edit page: Column) {
  page.drawing.add(ornament.rule(page.bottom + 2.0))
  page.skip(26.0)
}

// A row's turns share its `width`, with a `gutter` between them and a `gap` below. `scale` shrinks
// their type.
pub data Spacing { width: F64, gutter: F64, gap: F64, scale: F64 }

// `place` is where the row begins on the bill. Shorter turns are centered on the tallest.
pub fn print_row(edit page: Column, row: [Turn], place: Size, spacing: Spacing) {
  claim before set_turn(turn, _, _, _, _) { row.get(set_turn.calls.size) == turn }
  claim set_turn.calls.size == row.size

  rank = rank_at(place)
  if rank == :company and rank_at(place - 1) != :company {
    page.print("SUPPORTED BY THE ENTIRE COMPANY", Face { style: :bold, size: 19.0, ink: teal })
    page.skip(14.0)
  }

  cell_width = spacing.width / F64(row.size)
  cells =
    row.map(turn => set_turn(turn, rank, cell_width - spacing.gutter, page.medium, spacing.scale))
  height = cells.map(cell => cell.bottom).max() else return
  for index, cell in cells {
    left = page.center - spacing.width / 2.0 + cell_width * F64(index)
    corner = Point { x: left + cell_width / 2.0, y: page.bottom + (height - cell.bottom) / 2.0 }
    page.drawing.add(svg.moved(corner, cell.drawing))
    if index > 0 {
      page.drawing.add(ornament.divider(left, page.bottom, page.bottom + height))
    }
  }

  page.skip(height)
  page.skip(spacing.gap)
}

pub fn set_turn(turn: Turn, rank: Rank, cell_width: F64, medium: Medium, scale: F64) -> Column {
  claim was_printed(ringmaster.deed_in_capitals(turn.act))
  claim was_printed(unicode.upper(ringmaster.name(turn.venue)))
  claim was_printed(ringmaster.crowd(turn, rank.names))
    and was_printed(ringmaster.when_and_encores(turn))

  var cell = Column { center: 0.0, width: cell_width, bottom: 0.0, medium }
  note = Face { style: :italic, size: rank.note_size * scale, ink: soot }
  deed = ringmaster.deed_in_capitals(turn.act)
  venue = unicode.upper(ringmaster.name(turn.venue))
  cell.print(deed, Face { style: rank.style, size: rank.deed_size * scale, ink: red })
  before_face = Face { ..note, size: note.size * 1.15 }
  venue_face = Face { style: rank.style, size: rank.venue_size * scale, ink: navy }
  if rank == :company {
    cell.print_run_in(ringmaster.before(turn.venue), before_face, venue, venue_face)
  } else {
    cell.print(ringmaster.before(turn.venue), before_face)
    cell.print(venue, venue_face)
  }

  cell.print(ringmaster.crowd(turn, rank.names), note)
  cell.print(ringmaster.when_and_encores(turn), note)
  cell
}

pub fn print_tiny_act(edit page: Column, act: Act) {
  claim any Column.print_with_english(_, words, english, _) returned _ {
    words == ringmaster.deed(act) and english == ringmaster.tiny_venue(act)
  }

  claim was_printed("{ringmaster.when(act)}. {ringmaster.tiny_crowd(act)}")

  page.drawing.add(svg.moved(Point { x: page.center, y: page.bottom + 12.0 }, globe.whale(teal)))
  page.skip(23.0)
  face = Face { style: :bold, size: 13.0, ink: teal }
  page.print_with_english(ringmaster.deed(act), ringmaster.tiny_venue(act), face)
  note = "{ringmaster.when(act)}. {ringmaster.tiny_crowd(act)}"
  page.print(note, Face { style: :italic, size: 12.0, ink: soot })
  page.skip(22.0)
}

pub fn print_foot(edit page: Column, house: House) {
  claim was_printed(unicode.upper(ringmaster.takings(house)))
    and was_printed(ringmaster.regret(house))

  page.print(unicode.upper(ringmaster.takings(house)), Face { style: :bold, size: 21.0, ink: red })
  page.skip(6.0)
  page.print(ringmaster.regret(house), Face { style: :italic, size: 29.0, ink: navy })
}
