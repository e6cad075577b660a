// Fits the poster to sheets of paper. A plan of them all is made by measuring, and then one is
// drawn.
import ./big_top
import ./bill { Act, Bill, Turn }
import ./house { House, is_house_of }
import ./ornament
import ./paper { Paper }
import ./poster { Layers, Rank, Spacing }
import ./ringmaster
import ./star { Star }
import ./svg { Point, soot, teal }
import ./typesetting { Column, Face }

// These are in the frame's units, and keep the print inside the border.
const inset = 58.0
const row_width = 1090.0
const picture_gap = 12.0

// Each is a share of the size on the long poster. `scale` is for all the type, and `company`
// shrinks the lowest rank further. `picture` is the least that's wanted. With wings, the grandest
// turns after the headliner stand on either side of the picture.
data Setting {
  scale: F64,
  company: F64 = 1.0,
  picture: F64 = 0.0,
  has_wings: Bool = false,
  headline_size: F64 = poster.headline_size,
}

// The first that holds the bill is used. If none does, it's the paper's tightest.
const settings: [Setting] = [
  Setting { scale: 1.0, picture: 0.95 },
  Setting { scale: 0.9, picture: 0.92 },
  Setting { scale: 0.8, picture: 0.88 },
  Setting { scale: 0.7, picture: 0.82 },
  Setting { scale: 0.62, picture: 0.76 },
  Setting { scale: 0.55, picture: 0.76 },
  Setting { scale: 1.0, company: 1.0, has_wings: true },
  Setting { scale: 0.9, company: 1.0, has_wings: true },
  Setting { scale: 0.8, company: 0.9, has_wings: true },
  Setting { scale: 0.7, company: 0.85, has_wings: true },
  Setting { scale: 0.65, company: 0.8, has_wings: true },
  Setting { scale: 0.6, company: 0.75, has_wings: true },
  Setting { scale: 0.55, company: 0.7, has_wings: true },
  Setting { scale: 0.5, company: 0.65, has_wings: true },
  Setting { scale: 0.45, company: 0.6, has_wings: true },
  Setting { scale: 0.4, company: 0.6, has_wings: true },
  Setting { scale: 0.35, company: 0.6, has_wings: true },
]

// If even the tightest setting has no room for the headliner, its words shrink through these sizes.
// The last leaves them as small as the paper allows.
const smaller_headlines: [F64] = [52.0, 42.0, 33.0, 26.0, 20.0, 1.0]

// An event with more characters than this has a row to itself, and smaller type.
pub const longest_sure_to_fit = 200

fn length(turn: Turn) -> Size { turn.act.event.deed.char_count() }

// Everything that a sheet is printed from.
data Job { paper: Paper, acts: [Act], star: Star?, playbill: Bill, house: House }

// `picture` is the picture's scale, and `spare` is the height that's left over on sheet 1. The
// turns below the picture begin at `wings_end`, and `ends` has where each sheet's turns end.
data Plan { setting: Setting, picture: F64, spare: F64, wings_end: Size, ends: List<Size> }

// Each sheet begins where the one before it ended, none is empty, and the last ends the bill.
spec fn is_division(ends: [Size], turns: [Turn]) -> Bool {
  ends.size > 0
    and ends[ends.size - 1] == turns.size
    and every n in 0..ends.size { 1 <= ends[n] <= turns.size }
    and every n in 1..ends.size { ends[n - 1] < ends[n] }
}

// The wings hold whole pairs, after the headliner.
spec fn is_plan_of(plan: Plan, turns: [Turn]) -> Bool {
  is_division(plan.ends, turns) and plan.wings_end % 2 == 1 and plan.wings_end <= plan.ends[0]
}

pub type Refusal = too_long(deed: Text) | no_such_sheet(count: Size)

// `count` is how many sheets the whole bill takes.
pub data Printed { svg: Text, count: Size }

// Sheets are numbered from 1. `unbilled` is the rest of the log, which only has a say in the
// regret and the key.
pub fn draw(acts: [Act], star: Star?, paper: Paper, number: Int, unbilled: [Act]) -> Printed {
  require not acts.is_empty()

  // Every sheet is drawn from the whole bill and house, by a plan that isn't told the number.
  claim before Job.plan(job) {
    job.playbill == bill.draw_up(acts)
      and is_house_of(job.house, acts, unbilled)
      and job.acts == acts
  }

  claim before Job.first_sheet(job, plan) { number == 1 and was_planned(job, plan) }
  claim before Job.later_sheet(job, plan, drawn) { drawn == number and was_planned(job, plan) }
  claim if succeeds {
    any Job.plan(_) returned plan {
      1 <= number <= result.count and result.count == plan.ends.size
    }
  }

  job = Job { paper, acts, star, playbill: bill.draw_up(acts), house: House(acts, unbilled) }
  plan = job.plan()
  count = plan.ends.size
  if not 1 <= number <= count { fail Refusal.no_such_sheet(count) }
  Printed {
    svg: if number == 1 { job.first_sheet(plan) } else { job.later_sheet(plan, number) },
    count,
  }
}

spec fn was_planned(job: Job, plan: Plan) -> Bool {
  any Job.plan(planned) returned made { identical(planned, job) and identical(made, plan) }
}

// A page is in the long poster's units, and is scaled as a whole as it's put in the frame.
fn Job.page(self, setting: Setting) -> Column {
  Column {
    center: ornament.frame_width / 2.0,
    width: poster.text_width / setting.scale,
    bottom: 0.0,
    medium: @paper.medium(setting.scale),
  }
}

fn Job.page_height(self, setting: Setting) -> F64 {
  (@paper.frame_height() - 2.0 * inset) / setting.scale
}

// A picture's scale is in thousandths, so that it's written exactly.
fn Job.least_picture(self, setting: Setting) -> F64 {
  three_fifths = 0.6 * @paper.full_width() / big_top.width
  max(setting.picture, (three_fifths * 1000.0).ceil() / 1000.0 + 0.001)
}

fn Job.plan(self) -> Plan {
  require not @playbill.turns.is_empty()
  claim if succeeds { is_plan_of(result, @playbill.turns) }

  turns = @playbill.turns
  var choices = settings.filter(setting => setting.scale >= @paper.tightest)
  tightest = choices[choices.size - 1]
  for headline_size in smaller_headlines { choices.push(Setting { ..tightest, headline_size }) }
  for setting in choices {
    if @plan_first_sheet(setting, false) is some(plan) and plan.ends[0] == turns.size {
      return plan
    }

    if setting.has_wings and setting.scale == tightest.scale {
      if @plan_first_sheet(setting, true) is some(plan) {
        return Plan { ..plan, ends: @divide(plan.ends[0], setting) }
      }
    }
  }

  // Only these two events have to be on sheet 1.
  headliner = turns[0].act.event.deed
  tiny = @playbill.tiny?.event.deed else ""
  is_headliner_longer = typesetting.ems(headliner, :bold) >= typesetting.ems(tiny, :bold)
  fail Refusal.too_long(if is_headliner_longer { headliner } else { tiny })
}

// Returns none if there's no room for what sheet 1 always has.
fn Job.plan_first_sheet(self, setting: Setting, has_more: Bool) -> Plan? {
  require not @playbill.turns.is_empty()
  claim if result is some(plan) {
    plan.ends.size == 1
      and plan.wings_end % 2 == 1
      and plan.wings_end <= plan.ends[0] <= @playbill.turns.size
  }

  turns = @playbill.turns
  var page = @page(setting)
  @print_head(edit page, setting)
  if has_more { print_more(edit page, @acts.size, turns.size) }  // The real counts are no longer.
  @print_tail(edit page)
  least = @least_picture(setting)
  page.skip((least * big_top.height + 2.0 * picture_gap) / setting.scale)
  if page.bottom > @page_height(setting) { return none }

  wings_end = if setting.has_wings { fill_wings(page, turns, least, setting) } else { 1 }
  end = fill(edit page, turns, wings_end, setting, @page_height(setting))
  room = @page_height(setting) - page.bottom
  largest = if wings_end > 1 { least } else { 1.0 }
  picture = min(largest, least + (room * setting.scale / big_top.height * 1000.0).floor() / 1000.0)
  spare = room - (picture - least) * big_top.height / setting.scale
  Plan { setting, picture, spare, wings_end, ends: [end] }
}

// Returns where the turns of each sheet end, given where those of sheet 1 do.
fn Job.divide(self, first_end: Size, setting: Setting) -> List<Size> {
  require 1 <= first_end <= @playbill.turns.size
  claim if succeeds {
    is_division(result, @playbill.turns) and result[0] == first_end
  }

  turns = @playbill.turns
  var header = @page(setting)
  @print_later_head(edit header, 2, 2)  // The numbers don't change its height.
  var ends: List<Size> = [first_end], at = first_end
  while at < turns.size {
    var page = Column { ..header, drawing: "" }
    end = fill(edit page, turns, at, setting, @page_height(setting))
    if end == at { fail Refusal.too_long(turns[at].act.event.deed) }
    ends.push(end)
    at = end
  }

  ends
}

// Moves down the page by as many turns as fit above `limit`, and returns where they end. The last
// row may be a short one.
fn fill(edit page: Column, turns: [Turn], from: Size, setting: Setting, limit: F64) -> Size {
  require from <= turns.size
  claim from <= result <= turns.size

  var at = from, last = turns.size
  while at < last {
    end = row_end(page, turns[..last], at, setting)
    var trial = Column { ..page, drawing: "" }
    poster.print_row(edit trial, turns[at..end], at, row_spacing(page, turns, at, setting))
    if trial.bottom > limit {
      last = end - 1
    } else {
      page.bottom = trial.bottom
      at = end
    }
  }

  at
}

// These are in the frame's units.
const wings_span = 1096.0
const least_wing_gap = 20.0

// Returns where the turns end that fit in the wings, which take no member of the company.
fn fill_wings(page: Column, turns: [Turn], picture: F64, setting: Setting) -> Size {
  require not turns.is_empty()
  claim result % 2 == 1 and result <= turns.size

  var end = 1, room = (big_top.height * picture + least_wing_gap) / setting.scale
  while end + 2 <= turns.size and poster.rank_at(end) != :company {
    room -= set_pair(page, turns, end, picture, setting).bottom + least_wing_gap / setting.scale
    if room < 0.0 { break }
    end += 2
  }

  end
}

// Sets the turn at `place` in the left wing, and the next one level with it in the right.
fn set_pair(page: Column, turns: [Turn], place: Size, picture: F64, setting: Setting) -> Column {
  claim before poster.set_turn(turn, _, _, _, _) {
    turns.get(place + poster.set_turn.calls.size) == turn
  }

  claim poster.set_turn.calls.size == 2

  width = ((wings_span - big_top.width * picture) / 2.0 - picture_gap) / setting.scale
  reach = wings_span / 2.0 / setting.scale - width / 2.0
  left = poster.set_turn(turns[place], poster.rank_at(place), width, page.medium, 1.0)
  right = poster.set_turn(turns[place + 1], poster.rank_at(place + 1), width, page.medium, 1.0)
  var pair = Column {
    center: 0.0,
    width,
    bottom: max(left.bottom, right.bottom),
    medium: page.medium,
  }

  for (x, cell) in [(-reach, left), (reach, right)] {
    pair.drawing.add(svg.moved(Point { x, y: (pair.bottom - cell.bottom) / 2.0 }, cell.drawing))
  }

  pair
}

// Spreads the pairs down the sides of a picture whose top is at `top`.
fn print_wings(edit page: Column, turns: [Turn], top: F64, plan: Plan) {
  require plan.wings_end % 2 == 1
  claim before poster.set_turn(turn, _, _, _, _) {
    turns.get(1 + poster.set_turn.calls.size) == turn
  }

  claim 1 + poster.set_turn.calls.size == plan.wings_end

  var pairs = List<Column>(), free = big_top.height * plan.picture / plan.setting.scale, at = 1
  while at < plan.wings_end {
    invariant at % 2 == 1 and at <= plan.wings_end and at == 1 + poster.set_turn.calls.size

    pair = set_pair(page, turns, at, plan.picture, plan.setting)
    free -= pair.bottom
    pairs.push(pair)
    at += 2
  }

  between = max(free / F64(pairs.size), least_wing_gap / plan.setting.scale)
  var y = top + (free - between * F64(pairs.size - 1)) / 2.0
  for pair in pairs {
    page.drawing.add(svg.moved(Point { x: page.center, y }, pair.drawing))
    y += pair.bottom + between
  }
}

// "Before the Waking Millions of" and most cities take no more ems than this, with the space beside
// them.
const company_ems = 21.0

fn company_size(page: Column, setting: Setting) -> F64 {
  page.medium.legible(Rank.company.note_size * setting.company)
}

// A row has turns of one rank. The company has as many across as its type allows.
fn row_end(page: Column, turns: [Turn], from: Size, setting: Setting) -> Size {
  require from < turns.size
  claim from < result <= turns.size

  rank = poster.rank_at(from)
  across = if rank == :company {
    (row_width / setting.scale / company_ems / company_size(page, setting)).to_int_clamped(1, 99)
  } else {
    rank.across
  }

  last = poster.rank_end(from, min(from + across, turns.size))
  var end = from + 1
  while end < last {
    if max(length(turns[from]), length(turns[end])) > longest_sure_to_fit { break }
    end += 1
  }

  end
}

// A row is wider than the page's other print, and one with a very long event has smaller type.
fn row_spacing(page: Column, turns: [Turn], from: Size, setting: Setting) -> Spacing {
  rank = poster.rank_at(from)
  width = row_width / setting.scale
  shrink = min(1.0, F64(longest_sure_to_fit) / F64(length(turns[from])))
  if rank == :company {
    size = company_size(page, setting)
    Spacing { width, gutter: size, gap: size * 0.45, scale: setting.company * shrink }
  } else {
    Spacing { width, gutter: 3.5 * rank.note_size, gap: rank.note_size * 1.2, scale: shrink }
  }
}

fn print_rows(edit page: Column, turns: [Turn], from: Size, setting: Setting) {
  require from <= turns.size
  claim before poster.set_turn(turn, _, _, _, _) {
    turns.get(from + poster.set_turn.calls.size) == turn
  }

  claim from + poster.set_turn.calls.size == turns.size

  var at = from
  while at < turns.size {
    invariant at <= turns.size and at == from + poster.set_turn.calls.size

    end = row_end(page, turns, at, setting)
    spacing = row_spacing(page, turns, at, setting)
    poster.print_row(edit page, turns[at..end], at, spacing)
    at = end
  }
}

fn Job.print_head(self, edit page: Column, setting: Setting) {
  poster.print_masthead(edit page)
  if @star is some(who) { poster.print_star(edit page, who, @acts) }
  poster.print_headliner(edit page, @playbill.turns[0], setting.headline_size)
}

fn Job.print_tail(self, edit page: Column) {
  poster.print_rule(edit page)
  if @playbill.tiny is some(act) { poster.print_tiny_act(edit page, act) }
  poster.print_foot(edit page, @house)
}

fn Job.print_picture(self, edit page: Column, plan: Plan) {
  scale = plan.picture / plan.setting.scale
  page.skip(picture_gap / plan.setting.scale)
  corner = Point { x: page.center - big_top.width * scale / 2.0, y: page.bottom }
  picture = big_top.draw(@playbill, @house, @paper.medium(plan.picture))
  page.drawing.add(svg.scaled(corner, scale, picture))
  print_wings(edit page, @playbill.turns, corner.y, plan)
  page.skip(big_top.height * scale + picture_gap / plan.setting.scale)
}

fn Job.first_sheet(self, plan: Plan) -> Text {
  proved require is_plan_of(plan, @playbill.turns)

  // Each of its turns is set once and in order, and so is the tiny act.
  claim before poster.print_headliner(_, turn, _) { turn == @playbill.turns[0] }
  claim before poster.set_turn(turn, _, _, _, _) {
    @playbill.turns.get(1 + poster.set_turn.calls.size) == turn
  }

  claim poster.print_headliner.calls.size == 1 and 1 + poster.set_turn.calls.size == plan.ends[0]
  claim before poster.print_tiny_act(_, act) { @playbill.tiny == act }
  claim poster.print_tiny_act.calls.size == if @playbill.tiny is none { 0 } else { 1 }

  // It counts all the performances that it leaves out, and the sheets that they're on.
  claim before print_more(_, rest, sheets) {
    bill.performance_count(@playbill.turns[..plan.ends[0]]) + rest
        == bill.performance_count(@playbill.turns)
      and 1 + sheets == plan.ends.size
  }

  claim print_more.calls.size == if plan.ends[0] < @playbill.turns.size { 1 } else { 0 }

  // The picture and the foot are those of the whole bill.
  claim before big_top.draw(shown, house, _) { shown == @playbill and house == @house }
  claim before poster.print_foot(_, house) { house == @house }
  claim big_top.draw called and poster.print_foot called

  turns = @playbill.turns
  gap = plan.spare / 5.0
  var page = @page(plan.setting)
  page.skip(gap)
  @print_head(edit page, plan.setting)
  page.skip(gap)
  horizon = page.bottom
  @print_picture(edit page, plan)
  page.skip(gap)
  print_rows(edit page, turns[..plan.ends[0]], plan.wings_end, plan.setting)
  if plan.ends.size > 1 {
    rest = turns[plan.ends[0]..].sum(turn => 1 + turn.encores.size)
    print_more(edit page, rest, plan.ends.size - 1)
  }

  page.skip(gap)
  @print_tail(edit page)
  @framed(page, plan.setting, horizon, ringmaster.announce(turns[0]))
}

fn print_more(edit page: Column, performances: Int, sheets: Int) {
  page.print(ringmaster.more(performances, sheets), Face { style: :bold, size: 21.0, ink: teal })
  page.skip(18.0)
}

fn Job.print_later_head(self, edit page: Column, number: Int, count: Int) {
  poster.print_title(edit page)
  page.skip(48.0)  // The ends of the arch hang this low, and a name may be as wide.
  if @star is some(who) { poster.print_name(edit page, who) }
  page.print(ringmaster.sheet_number(number, count), Face { style: :italic, size: 29.0, ink: soot })
  page.skip(18.0)
  poster.print_rule(edit page)
}

fn Job.later_sheet(self, plan: Plan, number: Int) -> Text {
  proved require is_plan_of(plan, @playbill.turns) and 2 <= number <= plan.ends.size

  // It sets each turn from where the sheet before it ended, once and in order, and no other act.
  claim before poster.set_turn(turn, _, _, _, _) {
    @playbill.turns.get(plan.ends[number - 2] + poster.set_turn.calls.size) == turn
  }

  claim plan.ends[number - 2] + poster.set_turn.calls.size == plan.ends[number - 1]
  claim poster.print_headliner never called and poster.print_tiny_act never called
  claim big_top.draw never called

  var page = @page(plan.setting)
  @print_later_head(edit page, number, plan.ends.size)
  horizon = page.bottom - 24.0 - picture_gap / plan.setting.scale  // This is level with the rule.
  print_rows(
    edit page,
    @playbill.turns[..plan.ends[number - 1]],
    plan.ends[number - 2],
    plan.setting,
  )
  @framed(page, plan.setting, horizon, ringmaster.sheet_number(number, plan.ends.size))
}

// The sun's rays spread from `horizon`, which is a height on the page.
fn Job.framed(self, page: Column, setting: Setting, horizon: F64, description: Str) -> Text {
  height = @paper.frame_height()
  glory = Point { x: page.center, y: (inset + horizon * setting.scale + picture_gap).round() }
  corner = Point { x: page.center * (1.0 - setting.scale), y: inset }
  Layers { under, over } = Layers(height, glory)
  @paper.document(description, "{under}{svg.scaled(corner, setting.scale, page.drawing)}{over}")
}
