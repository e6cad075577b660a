// Fits the poster to a sheet of paper. A plan is made by measuring, and the sheet is drawn from it.
import ./big_top
import ./bill { Act, Bill, Turn }
import ./house { House }
import ./paper { Paper }
import ./poster { Rank }
import ./ringmaster
import ./sheet
import ./star { Star }
import ./svg { Point }
import ./typesetting { Column }
import ./wood_type

// These are in the frame's units, and keep the print inside the border.
const inset = 58.0
const row_width = 1090.0
const picture_gap = 12.0

// Each is a share of the size on the long poster. `scale` is for all the type, and `company`
// shrinks the lowest rank further. `picture` is the least that's wanted.
// With wings, the grandest turns after the headliner stand on either side of the picture.
data Setting { scale: F64, company: F64 = 1.0, picture: F64 = 0.0, has_wings: Bool = false }

// The first that holds the bill is used.
const settings: [Setting] = [
  Setting { scale: 1.0, picture: 0.95 },
  Setting { scale: 0.9, picture: 0.92 },
  Setting { scale: 0.8, picture: 0.88 },
  Setting { scale: 0.7, picture: 0.82 },
  Setting { scale: 0.62, picture: 0.76 },
  Setting { scale: 0.55, picture: 0.76 },
  Setting { scale: 1.0, company: 1.0, has_wings: true },
  Setting { scale: 0.9, company: 1.0, has_wings: true },
  Setting { scale: 0.8, company: 0.9, has_wings: true },
  Setting { scale: 0.7, company: 0.85, has_wings: true },
  Setting { scale: 0.65, company: 0.8, has_wings: true },
  Setting { scale: 0.6, company: 0.75, has_wings: true },
  Setting { scale: 0.55, company: 0.7, has_wings: true },
  Setting { scale: 0.5, company: 0.65, has_wings: true },
  Setting { scale: 0.45, company: 0.6, has_wings: true },
  Setting { scale: 0.4, company: 0.6, has_wings: true },
  Setting { scale: 0.35, company: 0.6, has_wings: true },
]

// Everything that a sheet is printed from.
data Job { paper: Paper, acts: [Act], star: Star?, playbill: Bill, house: House }

// `picture` is the picture's scale, and `spare` is the page's height that's left over. The
// turns below the picture begin at `wings_end`.
data Plan { setting: Setting, picture: F64, spare: F64, wings_end: Size }

pub type TooLong {}

pub fn draw(acts: [Act], star: Star?, paper: Paper) -> Text {
  require not acts.is_empty()

  job = Job { paper, acts, star, playbill: bill.draw_up(acts), house: House(acts) }
  job.first_sheet(job.plan())
}

// A page is in the long poster's units, and is scaled as a whole as it's put in the frame.
fn Job.page(self, setting: Setting) -> Column {
  Column {
    center: sheet.width / 2.0,
    width: poster.text_width / setting.scale,
    bottom: 0.0,
    least_size: @paper.least_size(setting.scale),
  }
}

fn Job.page_height(self, setting: Setting) -> F64 {
  (@paper.frame_height() - 2.0 * inset) / setting.scale
}

// A picture's scale is in thousandths, so that it's written exactly.
fn Job.least_picture(self, setting: Setting) -> F64 {
  three_fifths = 0.6 * @paper.full_width() / big_top.width
  max(setting.picture, (three_fifths * 1000.0).ceil() / 1000.0 + 0.001)
}

fn Job.plan(self) -> Plan {
  turns = @playbill.turns
  for setting in settings.filter(setting => setting.scale >= @paper.tightest) {
    var page = @page(setting)
    @print_head(edit page)
    @print_tail(edit page)
    least = @least_picture(setting)
    page.skip((least * big_top.height + 2.0 * picture_gap) / setting.scale)
    wings_end = if setting.has_wings { fill_wings(page, turns, least, setting) } else { 1 }
    end = fill(edit page, turns, wings_end, setting, @page_height(setting))
    spare = @page_height(setting) - page.bottom
    if end < turns.size or spare < 0.0 { continue }

    largest = if wings_end > 1 { least } else { 1.0 }
    picture =
      min(largest, least + (spare * setting.scale / big_top.height * 1000.0).floor() / 1000.0)
    return Plan {
      setting,
      picture,
      wings_end,
      spare: spare - (picture - least) * big_top.height / setting.scale,
    }
  }

  fail TooLong {}
}

// Moves down the page by as many turns as fit above `limit`, and returns where they end.
fn fill(edit page: Column, turns: [Turn], from: Size, setting: Setting, limit: F64) -> Size {
  var at = from
  while at < turns.size {
    end = row_end(page, turns, at, setting)
    var trial = Column { ..page, drawing: "" }
    print_row(edit trial, turns[at..end], at, setting)
    if trial.bottom > limit { break }
    page.bottom = trial.bottom
    at = end
  }

  at
}

// These are in the frame's units.
const wings_span = 1096.0
const least_wing_gap = 20.0

// Returns where the turns end that fit in the wings, which take no member of the company.
fn fill_wings(page: Column, turns: [Turn], picture: F64, setting: Setting) -> Size {
  var end = 1, room = (big_top.height * picture + least_wing_gap) / setting.scale
  while end + 2 <= turns.size and poster.rank_at(end) != :company {
    room -= set_pair(page, turns, end, picture, setting).bottom + least_wing_gap / setting.scale
    if room < 0.0 { break }
    end += 2
  }

  end
}

// Sets the turn at `place` in the left wing, and the next one level with it in the right.
fn set_pair(page: Column, turns: [Turn], place: Size, picture: F64, setting: Setting) -> Column {
  width = ((wings_span - big_top.width * picture) / 2.0 - picture_gap) / setting.scale
  reach = wings_span / 2.0 / setting.scale - width / 2.0
  left = poster.set_turn(turns[place], poster.rank_at(place), width, page.least_size, 1.0)
  right = poster.set_turn(turns[place + 1], poster.rank_at(place + 1), width, page.least_size, 1.0)
  var pair = Column { center: 0.0, width, bottom: max(left.bottom, right.bottom) }
  for (x, cell) in [(-reach, left), (reach, right)] {
    pair.drawing.add(svg.moved(Point { x, y: (pair.bottom - cell.bottom) / 2.0 }, cell.drawing))
  }

  pair
}

// Spreads the pairs down the sides of a picture whose top is at `top`.
fn print_wings(edit page: Column, turns: [Turn], top: F64, plan: Plan) {
  var pairs = List<Column>(), free = big_top.height * plan.picture / plan.setting.scale, at = 1
  while at < plan.wings_end {
    pair = set_pair(page, turns, at, plan.picture, plan.setting)
    free -= pair.bottom
    pairs.push(pair)
    at += 2
  }

  between = max(free / F64(pairs.size), least_wing_gap / plan.setting.scale)
  var y = top + (free - between * F64(pairs.size - 1)) / 2.0
  for pair in pairs {
    page.drawing.add(svg.moved(Point { x: page.center, y }, pair.drawing))
    y += pair.bottom + between
  }
}

// "Before the Waking Millions of" and most cities take no more ems than this, with the space beside
// them.
const company_ems = 21.0

fn company_size(page: Column, setting: Setting) -> F64 {
  max(Rank.company.note_size * setting.company, page.least_size else 0.0)
}

// A row has turns of one rank. The company has as many across as its type allows.
fn row_end(page: Column, turns: [Turn], from: Size, setting: Setting) -> Size {
  rank = poster.rank_at(from)
  across = if rank == :company {
    (row_width / setting.scale / company_ems / company_size(page, setting)).to_int_clamped(1, 99)
  } else {
    rank.across
  }

  var end = from + 1
  while end < min(from + across, turns.size) and poster.rank_at(end) == rank { end += 1 }
  end
}

// `place` is where the row begins on the bill.
fn print_row(edit page: Column, row: [Turn], place: Size, setting: Setting) {
  rank = poster.rank_at(place)
  if rank == :company and poster.rank_at(place - 1) != :company {
    poster.print_company_heading(edit page)
  }

  text_width = replace(edit page.width, row_width / setting.scale)
  if rank == :company {
    size = company_size(page, setting)
    poster.print_row(edit page, row, rank, setting.company, gutter: size)
    page.skip(size * 0.45)
  } else {
    poster.print_row(edit page, row, rank)
    page.skip(rank.note_size * 1.2)
  }

  page.width = text_width
}

fn print_rows(edit page: Column, turns: [Turn], from: Size, setting: Setting) {
  var at = from
  while at < turns.size {
    end = row_end(page, turns, at, setting)
    print_row(edit page, turns[at..end], at, setting)
    at = end
  }
}

fn Job.print_head(self, edit page: Column) {
  poster.print_masthead(edit page)
  if @star is some(who) { poster.print_star(edit page, who, @acts) }
  poster.print_headliner(edit page, @playbill.turns[0])
}

fn Job.print_tail(self, edit page: Column) {
  poster.print_rule(edit page)
  if @playbill.tiny is some(act) { poster.print_tiny_act(edit page, act) }
  poster.print_foot(edit page, @house)
}

fn Job.print_picture(self, edit page: Column, plan: Plan) {
  scale = plan.picture / plan.setting.scale
  page.skip(picture_gap / plan.setting.scale)
  corner = Point { x: page.center - big_top.width * scale / 2.0, y: page.bottom }
  picture = big_top.draw(@playbill, @house, @paper.least_size(plan.picture))
  page.drawing.add(svg.scaled(corner, scale, picture))
  print_wings(edit page, @playbill.turns, corner.y, plan)
  page.skip(big_top.height * scale + picture_gap / plan.setting.scale)
}

fn Job.first_sheet(self, plan: Plan) -> Text {
  turns = @playbill.turns
  gap = plan.spare / 5.0
  var page = @page(plan.setting)
  page.skip(gap)
  @print_head(edit page)
  page.skip(gap)
  horizon = page.bottom
  @print_picture(edit page, plan)
  page.skip(gap)
  print_rows(edit page, turns, plan.wings_end, plan.setting)
  page.skip(gap)
  @print_tail(edit page)
  @framed(page, plan.setting, horizon, ringmaster.announce(turns[0]))
}

// The sun's rays spread from `horizon`, which is a height on the page.
fn Job.framed(self, page: Column, setting: Setting, horizon: F64, description: Str) -> Text {
  height = @paper.frame_height()
  glory = Point { x: page.center, y: (inset + horizon * setting.scale + picture_gap).round() }
  corner = Point { x: page.center * (1.0 - setting.scale), y: inset }
  @paper.document(description, """
    {typesetting.style_sheet}
    {wood_type.type_case()}
    {sheet.blank(height, glory)}
    {svg.scaled(corner, setting.scale, page.drawing)}
    {sheet.weather(height)}
    """)
}
