// These tests read finished sheets back, and set them beside the long poster of the same log.
import unicode
import ./almanac { utc }
import ./diary
import ./fixtures { Entry, act_at, acts_of, equinox_act, fortnight }
import ./proofreader
import ./surveyor { Area, Survey }
import ./svg_text { attribute }

// The width and height as the SVG should give them, and then in millimetres.
table true_size(size: Paper) -> (Str, Str, F64, F64) {
  :a4           => ("210mm", "297mm", 210.0, 297.0)
  :a3           => ("297mm", "420mm", 297.0, 420.0)
  :a2           => ("420mm", "594mm", 420.0, 594.0)
  :a1           => ("594mm", "841mm", 594.0, 841.0)
  :letter       => ("8.5in", "11in", 215.9, 279.4)
  :tabloid      => ("11in", "17in", 279.4, 431.8)
  :inches_18x24 => ("18in", "24in", 457.2, 609.6)
  :inches_24x36 => ("24in", "36in", 609.6, 914.4)
}

fn rectangle(measured: Survey, mark: Str) -> Area? {
  measured.rectangles.first_where(rectangle => rectangle.0.contains(mark))?.1
}

fn picture_of(measured: Survey) -> Area? {
  rectangle(measured, `width="1100" height="1040" fill="none"`)
}

fn expect_well_printed(printed: Str, size: Paper) {
  (width_text, height_text, width, height) = true_size(size)
  root = printed.cut('>').0
  expect attribute(root, "width") == width_text and attribute(root, "height") == height_text
  expect printed.contains("@page \{ size: {width_text} {height_text}; margin: 0 }")
  expect attribute(root, "viewBox") == "0 0 {width} {height}"

  // The wash covers all but the background, which is the first rectangle.
  measured = surveyor.survey(printed)
  wash = rectangle(measured, "url(#browning)") else panic("the sheet should be weathered")
  expect [wash.left, wash.top, width - wash.right, height - wash.bottom].all(
    margin => 6.0 < margin < 8.0
  )
  border = rectangle(measured, `x="41" y="41"`) else panic("the sheet should have a border")
  expect wash.holds(border) and (width - border.right).is_near(height - border.bottom, 0.1)
  expect measured.misprints(border, 6.0 * 25.4 / 72.0) == []

  if picture_of(measured) is some(picture) {
    expect border.holds(picture) and picture.right - picture.left >= 0.6 * width
    expect measured.lines.all(line => picture.holds(line.area) or not picture.meets(line.area))
  }

  expect_turns_in_reading_order(measured, picture_of(measured))
}

// Each turn is below the one before, or beside it to the right. None is on the picture.
fn expect_turns_in_reading_order(measured: Survey, picture: Area?) {
  turns = measured.lines
    .chunks_by(line => line.group)
    .filter(lines => lines.any(line => line.words.starts_with("A house of")))
    .map(lines => surveyor.area_of(lines))
  for index, turn in turns {
    expect not (picture?.meets(turn) else false)
    if turns.get(index - 1) is some(before) {
      expect turn.top >= before.bottom or (turn.left >= before.right and turn.bottom > before.top)
    }
  }
}

// Lines may break in other places, so spaces are left out.
fn squeezed_words(printed: Str) -> Text { proofreader.words_of(printed).replace(" ", "") }

fn seats_of(printed: Str) -> List<Str> {
  printed.split('<').filter(tag => tag.contains("href='#lit'") or tag.contains("href='#dark'"))
}

fn expect_one_faithful_sheet(acts: [Act], name: Str, size: Paper) -> Survey {
  Printed { svg: printed, count } = draw(acts, star.named(name), size, 1, unbilled: [])
  expect count == 1
  long = poster.draw(acts, star.named(name), unbilled: [])
  expect_well_printed(printed, size)
  expect squeezed_words(printed) == squeezed_words(long)
  expect seats_of(printed) == seats_of(long) and seats_of(printed).size > 2000
  surveyor.survey(printed)
}

const chores: [Str] = [
  "warmed a bottle",
  "changed a nappy in the dark, number",
  "hummed the same song twice",
  "found the other sock",
  "ate toast over the sink",
  "paced the landing",
  "folded very small clothes",
]

// No two are alike, so each but the tiny act is a turn.
fn different_acts(count: Size) -> List<Act> {
  List.filled_by(count, n => {
    act_at(utc("2026-11-02T00:30:00Z") + 157m * n, "{chores[n % chores.size]} {n}")
  })
}

test "a short bill fills a sheet of any size, with a large picture" {
  size = each(Paper.all)
  (count, name) = each((1, ""), (3, "Zoë"))
  measured = expect_one_faithful_sheet(different_acts(count), name, size)
  (_, _, width, height) = true_size(size)
  picture = picture_of(measured) else panic("there should be a picture")
  expect picture.right - picture.left > 0.65 * width
  printed = surveyor.area_of(measured.lines)
  expect printed.top < 0.09 * height and printed.bottom > 0.91 * height
}

const names: [Str] = ["", "Mum", "Grandmother Wilhelmina Featherstonehaugh-Cholmondeley of Kew"]

test "the sample fortnight fits one sheet of any size" {
  set_time_limit(120s)
  acts = diary.read(fortnight, none).map(event => Act(event))
  _ = expect_one_faithful_sheet(acts, each(names), each(Paper.all))
}

test "a bill that ends anywhere in the wings or the first rows fits one A4 sheet" {
  _ = expect_one_faithful_sheet(different_acts(each(2..=14)), "Mum", :a4)
}

test "A3 holds 30 turns and A1 holds 220, even with a star and encores" {
  set_time_limit(120s)
  (size, turns) = each((Paper.a3, 30), (Paper.a1, 220))
  once = different_acts(turns)
  acts = each(different_acts(turns + 1), once + once + once)
  expect bill.draw_up(acts).turns.size == turns
  _ = expect_one_faithful_sheet(acts, each(names), size)
}

// Each turn has one crowd, and may have encores.
fn performances_in(words: Str) -> Int {
  encores =
    words.split_text(",and").filter_map(rest => rest.cut_text("encore").0.replace(",", "").to_int())
  words.count("Ahouseofanestimated") + encores.sum()
}

// Laid in order, the sheets must read as the long poster does. Returns how many there are.
fn expect_faithful_sheets(acts: [Act], name: Str, size: Paper) -> Size {
  starring = star.named(name)
  Printed { svg: first, count } = draw(acts, starring, size, 1, unbilled: [])
  long = poster.draw(acts, starring, unbilled: [])
  expect_well_printed(first, size)
  expect seats_of(first) == seats_of(long)
  expect draw(acts, starring, size, count + 1, unbilled: []) fails :no_such_sheet(_)

  var rest = ""
  for number in 2..=count {
    later = draw(acts, starring, size, number, unbilled: [])
    expect_well_printed(later.svg, size)
    expect later.count == count and not later.svg.contains("tent") and seats_of(later.svg) == []
    heading =
      "YOUR AUDIENCE WAS WAKING {unicode.upper(name)} Sheet {number} of {count}".replace(" ", "")
    words = squeezed_words(later.svg)
    expect words.starts_with(heading)

    // It ends with the date or the encores of a turn, so none is split.
    expect performances_in(words) > 0
      and ["2026", "2027", "encore", "encores"].any(end => words.ends_with(end))
    rest.add(words[heading.size..])
  }

  more = performances_in(rest)
  notice = "And{more.with_commas()}moreperformance{if more > 1 { "s" } else { "" }}onthefollowingsheet{if count > 2 { "s" } else { "" }}"
  expect squeezed_words(first).count("following") == min(count - 1, 1)
  expect squeezed_words(first).replace(notice, rest) == squeezed_words(long)
  count
}

test "a long bill goes on to more sheets, and sheet 1 counts their encores too" {
  (size, events) = each((Paper.a4, 150), (Paper.letter, 100), (Paper.a3, 90), (Paper.a1, 300))
  acts = different_acts(events)
  expect expect_faithful_sheets(acts + acts[events / 2..], each("", "Mum"), size) > 1
}

test "a bill is divided truly just as it outgrows a sheet" {
  counts =
    List.filled_by(14, more => expect_faithful_sheets(different_acts(12 + more), "Mum", :letter))
  expect counts.is_sorted() and counts.first() == 1 and counts.last() == 2
}

// These are as wide as words get: capitals that grow, lines that are left half empty, and one
// letter that's wider than any line.
const awkward_words: [Str] = [
  "W",
  "ﬄ",
  "夜",
  "ÉÇ, ",
  "{"ﬄ".repeat(19)} ",
  "{"W".repeat(33)} ",
  "\u{1100}",
  "👩\u{200d}",
]

fn cut_to(characters: Size, words: Str) -> Text {
  words.repeat(characters).char_list()[..characters].map(c => "{c}").join("").trim()
}

// Equal crowds keep the log's order, so these are billed as they're given.
fn acts_in_order(deeds: [Text]) -> List<Act> { deeds.map(deed => equinox_act("00:00", deed)) }

test "events of 200 characters fit in every place at once, with a name of 60" {
  set_time_limit(120s)
  words = each(awkward_words)
  (size, characters) =
    each((Paper.letter, 200), (Paper.letter, 35), (Paper.a4, 200), (Paper.inches_18x24, 200))
  acts = acts_in_order(List.filled_by(14, n => "{Char(u8(65 + n))}{cut_to(characters - 1, words)}"))
  _ = expect_faithful_sheets(acts, cut_to(60, words), size)
}

fn right_to_left_words(printed: Str) -> Text {
  lines = proofreader.lines_in(printed).filter(line => line.is_right_to_left)
  lines.map(line => line.words.replace(" ", "")).join("")
}

// Most lines of these have no letter that would tell a viewer which way they run.
test "words that begin right to left read so on every line, and no other words do" {
  set_time_limit(120s)
  (start, rest, is_right_to_left) =
    each(("נתתי ", "CALPOL 5, ", true), ("5 🍼 (أعطيت) ", "W", true), ("GAVE ", "שלום! ", false))

  characters = each(20, 125, 150, 200)
  deeds = List.filled_by(12, n => cut_to(characters, "{start}{n} {rest.repeat(200)}"))
  name = cut_to(60, deeds[0])
  acts = acts_in_order(deeds)
  wanted = if is_right_to_left { "{name}{deeds.join("")}".replace(" ", "") } else { "" }
  expect right_to_left_words(poster.draw(acts, star.named(name), unbilled: [])) == wanted
  expect right_to_left_words(draw(acts, star.named(name), :a1, 1, unbilled: []).svg) == wanted
  _ = expect_faithful_sheets(acts, name, :letter)
}

test "an event's unclosed mark of direction can't turn the English beside the tiny act" {
  mark = each("\u{202b}", "\u{202e}", "\u{2067}")
  acts = acts_in_order(["sang", "{each("sat", "שרתי")} {mark}down"])
  lines = proofreader.lines_in(poster.draw(acts, none, unbilled: []))
  english = lines.first_where(line => line.words.contains("Before the Open"))
    else panic("the tiny act should be billed")
  expect not english.words.contains(mark) and not english.is_right_to_left
}

// Place 0 is the headliner, and the last is the tiny act.
fn with_essay_at(place: Size, essay: Str) -> List<Act> {
  acts_in_order(List.filled_by(14, n => if n == place { "{essay}" } else { "feat {n}" }))
}

test "an event of far more than 200 characters is printed if there's room" {
  _ = expect_faithful_sheets(
    with_essay_at(each(0, 1, 4, 10, 13), cut_to(1200, "la la land ")),
    "",
    :a4,
  )
}

test "an event that can't fit is named, whichever sheet is asked for" {
  essay = cut_to(12_000, "www ")
  acts = with_essay_at(each(0, 1, 4, 10, 13), essay)
  expect draw(acts, none, :a4, each(1, 2, 99), unbilled: []) fails :too_long(deed) and deed == essay
}

type Letters = Int where 1 <= it <= 200

test "any log is printed faithfully on any paper" (
  size: Paper,
  first: Entry,
  rest: List<(Entry, Letters)>,
) {
  set_time_limit(120s)
  acts = acts_of([first]) + rest.map(((entry, letters)) => {
    act_at(acts_of([entry])[0].event.moment, cut_to(letters, "{chores[letters % chores.size]} "))
  })

  _ = expect_faithful_sheets(acts, if first.is_feed { "Mum" } else { "" }, size)
}

test "neither the sheet nor the long poster regrets a city that an unbilled act reached" {
  acts = [equinox_act("11:00", "made toast")]
  unbilled = [equinox_act("00:00", "warmed a bottle")]
  printed = each(draw(acts, none, :a4, 1, unbilled).svg, poster.draw(acts, none, unbilled))
  words = proofreader.words_of(printed)
  expect words.contains("Shanghai, missed") and words.contains("regrets Shanghai,")
  expect not words.contains("Dhaka")
    and seats_of(printed) == seats_of(poster.draw(acts, none, unbilled: []))
}

test "the key speaks of these days on any paper, even if what's left out reached no city" {
  set_time_limit(120s)
  size = each(Paper.all)
  unbilled = [equinox_act("15:00", "sighed")]
  printed = draw(different_acts(each(1, 300)), none, size, 1, unbilled).svg
  expect unbilled[0].cities.is_empty()
  expect proofreader.words_of(printed).contains("performed Woke for no act on these days Up to")
  expect_well_printed(printed, size)
}

test "the headliner's words are the largest on the sheet" {
  acts = different_acts(each(4, 31, 400))
  headliner = bill.draw_up(acts).turns[0]
  largest = surveyor.survey(
    draw(acts, star.named("Mum"), each(Paper.all), 1, unbilled: []).svg
  ).lines.sorted_by(line => -line.size)
  expect largest[0].words == unicode.upper(ringmaster.name(headliner.venue))
  expect unicode.upper(headliner.act.event.deed).contains(largest[1].words)
}

test "a headliner's accent is clear of the lines around it" {
  act = act_at(utc("2026-01-01T08:30:00Z"), "ça suffit, garçon")
  expect ringmaster.name(bill.draw_up([act]).turns[0].venue) == "São Paulo"
  _ = expect_one_faithful_sheet([act], "Françoise", :inches_24x36)
}
