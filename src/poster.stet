// Lays out the poster from top to bottom. It's as long as its bill needs.
import markup
import unicode
import ./big_top
import ./bill { Act, Bill, Turn }
import ./house { House }
import ./ringmaster
import ./svg { Point, navy, paper, red, short, soot, teal }
import ./typesetting { Column, Face, Style }
import ./wood_type

const width = 1200.0
const text_width = 1020.0

// The ranks below the headliner. `names` is how many of an act's other cities are listed.
table Rank | across: Size | style: Style | deed_size: F64 | venue_size: F64 | note_size: F64
    | names: Size {
  featured   | 2 | :ornate | 50.0 | 42.0 | 17.0 | 2
  supporting | 3 | :bold   | 24.0 | 22.0 | 15.0 | 0
  company    | 4 | :bold   | 16.0 | 14.0 | 12.5 | 0
}

const supporting_turns = 6

pub fn draw(acts: [Act]) -> Text {
  require not acts.is_empty()

  playbill = bill.draw_up(acts)
  Bill { turns, tiny } = playbill
  house = House(acts)
  var page = Column { center: width / 2.0, width: text_width, bottom: 70.0 }
  print_masthead(edit page)
  print_headliner(edit page, turns[0])
  print_big_top(edit page, playbill, house)
  print_undercard(edit page, turns[1..])
  if tiny is some(act) { print_tiny_act(edit page, act) }
  print_foot(edit page, house)

  height = short(page.bottom + 60.0)
  document: Html = """
    <svg xmlns="http://www.w3.org/2000/svg" viewBox="0 0 {width} {height}" role="img">
    <title>Your Audience Was Waking</title>
    <desc>{ringmaster.announce(turns[0])}.</desc>
    {typesetting.style_sheet}
    {wood_type.type_case()}
    <rect width="{width}" height="{height}" fill="{paper}"/>
    {page.drawing}</svg>

    """
  document.xml()
}

fn print_masthead(edit page: Column) {
  crown = Point { x: page.center, y: page.bottom + 60.0 }
  page.drawing.add(wood_type.line("YOUR AUDIENCE WAS WAKING", crown, 66.0, navy, radius: 1500.0))
  page.skip(170.0)
}

fn print_headliner(edit page: Column, turn: Turn) {
  deed = unicode.upper(ringmaster.deed(turn.act))
  size = if deed.char_count() > 70 { 66.0 } else { 120.0 }
  page.print(deed, Face { style: :ornate, size, ink: red })
  page.print(ringmaster.before(turn.venue), Face { style: :italic, size: 40.0, ink: soot })
  page.skip(6.0)
  page.print(unicode.upper(ringmaster.name(turn.venue)), Face {
    style: :ornate,
    size: 150.0,
    ink: navy,
  })

  page.print(ringmaster.crowd(turn, 3), Face { style: :bold, size: 23.0, ink: red })
  page.print(ringmaster.performances(turn), Face { style: :italic, size: 20.0, ink: soot })
  page.skip(24.0)
}

fn print_big_top(edit page: Column, playbill: Bill, house: House) {
  corner = Point { x: page.center - big_top.width / 2.0, y: page.bottom }
  page.drawing.add(svg.moved(corner, big_top.draw(playbill, house)))
  page.skip(big_top.height + 30.0)
}

fn print_undercard(edit page: Column, turns: [Turn]) {
  featured = turns.first_items(Rank.featured.across)
  supporting = turns[featured.size..].first_items(supporting_turns)
  company = turns[featured.size + supporting.size..]
  print_rank(edit page, featured, :featured)
  print_rank(edit page, supporting, :supporting)
  if not company.is_empty() {
    page.print("SUPPORTED BY THE ENTIRE COMPANY", Face { style: :bold, size: 19.0, ink: teal })
    page.skip(14.0)
  }

  print_rank(edit page, company, :company)
}

fn print_rank(edit page: Column, turns: [Turn], rank: Rank) {
  for row in turns.chunks(rank.across) {
    top = page.bottom
    cell_width = page.width / F64(row.size)
    for index, turn in row {
      center = page.center + cell_width * (F64(index) - F64(row.size - 1) / 2.0)
      var cell = Column { center, width: cell_width - 30.0, bottom: top }
      print_turn(edit cell, turn, rank)
      page.drawing.add(cell.drawing)
      page.bottom = max(page.bottom, cell.bottom)
    }

    page.skip(rank.note_size * 1.3)
  }
}

fn print_turn(edit cell: Column, turn: Turn, rank: Rank) {
  note = Face { style: :italic, size: rank.note_size, ink: soot }
  deed = unicode.upper(ringmaster.deed(turn.act))
  venue = unicode.upper(ringmaster.name(turn.venue))
  cell.print(deed, Face { style: rank.style, size: rank.deed_size, ink: red })
  cell.print(ringmaster.before(turn.venue), Face { ..note, size: rank.note_size * 1.15 })
  cell.print(venue, Face { style: rank.style, size: rank.venue_size, ink: navy })
  cell.print(ringmaster.crowd(turn, rank.names), note)
  cell.print(ringmaster.performances(turn), note)
}

fn print_tiny_act(edit page: Column, act: Act) {
  page.print(ringmaster.tiny_billing(act), Face { style: :bold, size: 13.0, ink: teal })
  note = "{ringmaster.when(act)}. {ringmaster.tiny_crowd(act)}"
  page.print(note, Face { style: :italic, size: 12.0, ink: soot })
  page.skip(22.0)
}

fn print_foot(edit page: Column, house: House) {
  page.print(unicode.upper(ringmaster.takings(house)), Face { style: :bold, size: 21.0, ink: red })
  page.skip(6.0)
  page.print(ringmaster.regret(house), Face { style: :italic, size: 29.0, ink: navy })
}
