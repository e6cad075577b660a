// Reads a finished poster back from its SVG, as someone looking at it would. It shares no code with
// what draws the poster.
import unicode
import ./svg_text { attribute, decimal, decimals, number, unescaped }

// An element, with the point that its own coordinates are measured from. `group` counts the groups
// that are directly on the sheet, and is none outside them.
data Element { tag: Str, words: Str, x: F64, y: F64, group: Int? }

fn Element.is_a(self, name: Str) -> Bool { @tag.words().first() == name }

// Of a group's transforms, this follows only a translation that comes first.
fn elements(svg: Str) -> List<Element> {
  var found = List<Element>(), open = List<Element>(), groups = 0
  for piece in svg.split('<') {
    (tag, some(words)) = piece.cut('>') else continue
    if tag == "/g" { _ = open.pop() else panic("a group should be open") }
    if tag.starts_with("/") { continue }

    var element = Element { tag, words, x: 0.0, y: 0.0, group: none }
    if open.last() is some(parent) { element = Element { ..parent, tag, words } }
    if element.is_a("g") {
      if open.is_empty() { groups += 1 }
      element.group = groups
      if attribute(element.tag, "transform")?.strip_prefix("translate(") is some(rest) {
        element.x += decimal(rest.cut(' ').0)
        element.y += decimal(between(rest, " ", ")"))
      }

      open.push(element)
    }

    found.push(element)
  }

  found
}

fn with_id(all: [Element], id: Str) -> Size {
  all.find_where(element => attribute(element.tag, "id") == id) else panic("there should be a {id}")
}

fn after(text: Str, start: Str) -> Str {
  text.cut_text(start).1 else panic("'{text}' should have '{start}'")
}

fn between(text: Str, start: Str, end: Str) -> Str { after(text, start).cut_text(end).0 }

// A line of print, at the middle of its baseline.
pub data Line { words: Text, x: F64, y: F64, group: Int?, is_right_to_left: Bool }

// Ornate type is drawn, and has its words in a title.
fn lines_of(all: [Element]) -> List<Line> {
  all
    .filter(element => element.is_a("text") or (element.is_a("title") and element.group != none))
    .map(element => Line {
      words: unescaped(element.words),
      x: element.x + number(element.tag, "x"),
      y: element.y + number(element.tag, "y"),
      group: element.group,
      is_right_to_left: attribute(element.tag, "direction") == "rtl",
    })
}

// Every line of print, in the order that it's drawn.
pub fn lines_in(svg: Str) -> List<Line> { lines_of(elements(svg)) }

pub fn words_of(svg: Str) -> Text { joined(lines_in(svg)) }

fn joined(lines: [Line]) -> Text { lines.map(line => line.words).join(" ") }

// One turn as it's printed. `others` are the cities that are named beside its crowd.
pub data Billing {
  deed: Text,
  venue: Text,
  crowd: Text,
  others: List<Text>,
  when: Text,
  encores: Int,
}

fn billing(lines: [Line]) -> Billing {
  last = lines.last() else panic("a turn should have lines")
  words = joined(lines[..lines.size - 1])
  venue = between(after(words, " Before the "), " of ", " A house of ")
  (crowd, others) = after(words, " A house of ").cut_text(", with ")
  (when, encores) = last.words.cut_text(", and ")
  Billing {
    deed: words.cut_text(" Before the ").0,
    venue: venue.trim_prefix("the "),
    crowd,
    others: others.map(names => names.replace(" & ", ", ").split_text(", ").map(name => "{name}"))
      else [],
    when,
    encores: (encores else "0").cut(' ').0.to_int() else panic("encores should be counted"),
  }
}

// Whether one turn is wholly below another, or beside it to the right.
fn is_read_after(later: [Line], earlier: [Line]) -> Bool {
  if later[0].y > earlier[earlier.size - 1].y { return true }
  later[later.size - 1].y > earlier[0].y and later[0].x > earlier[0].x
}

// Returns the words that are in ornate type, having checked that the drawn letters spell them.
fn ornate_words(all: [Element]) -> Text {
  var titles = List<Str>()
  for at, element in all {
    if not element.is_a("title") or element.group == none { continue }
    var spelled = ""
    for letter in all[at + 1..] {
      if not letter.is_a("use") and not letter.is_a("path") { break }
      if attribute(letter.tag, "href")?.strip_prefix("#sort")?.to_int() is some(code) {
        spelled.push_char(Char.of(u32(code)) else panic("a sort should be a character"))
      }
    }

    words = unicode.nfd(unescaped(element.words))
    expect spelled.char_list() == words.chars.filter(c => c is not ' ' | '\u{300}'..='\u{36f}')
    titles.push(element.words)
  }

  unescaped(titles.join(" "))
}

// A point in the tent, in tenths of a pixel from the middle of the ring.
pub type Mark = (Int, Int)

pub fn mark(x: F64, y: F64) -> Mark { (tenths(x), tenths(y)) }

fn tenths(pixels: F64) -> Int {
  (pixels * 10.0).round().to_int() else panic("that's off the sheet")
}

// Takes path data that's only pairs of numbers, with letters between them.
fn marks_along(path: Element) -> List<Mark> {
  steps = (attribute(path.tag, "d") else "").replace("h0", "").replace("M", " ").trim_suffix("Z")
  decimals(steps).chunks(2).map(pair => mark(pair[0], pair[1]))
}

// `flags` has each flag's words, and the foot of its pole.
pub data Tent {
  lit: List<Mark>,
  dark: List<Mark>,
  glow: List<Mark>,
  lamps: List<Mark>,
  dawn: List<Mark>,
  night: List<Mark>,
  suns: List<Mark>,
  whales: List<Mark>,
  flags: List<(Text, Mark)>,
  dark_caption: Text,
  words: Text,
}

fn read_tent(all: [Element]) -> Tent {
  ring = all[with_id(all, "map")]
  inside = all.filter(element => element.group == ring.group)
  expect caption(inside, "lit").starts_with("Their sun rose")

  // The poles are drawn first, and then a cloth with its words for each.
  feet = marks_where(inside, ring, "r", "3.5")
  var flags = List<Text>()
  for at, element in inside {
    if element.tag.contains(cloth_outline) { flags.push(inside[at + 1].words) }
  }

  expect flags.size == feet.size
  Tent {
    lit: marks_where(inside, ring, "href", "#lit"),
    dark: marks_where(inside, ring, "href", "#dark"),
    glow: paths_where(inside, "filter", "url(#glow)"),
    lamps: marks_where(inside, ring, "r", "2.2"),
    dawn: paths_where(inside, "stroke-width", "18"),
    night: paths_where(inside, "opacity", ".5"),
    suns: marks_where(inside, ring, "r", "13"),
    whales: inside
      .filter(element => element.tag.contains(whale_outline))
      .map(whale => mark(whale.x - ring.x, whale.y - ring.y)),
    flags: List.filled_by(flags.size, n => (flags[n], feet[n])),
    dark_caption: caption(inside, "dark"),
    words: joined(lines_of(inside)),
  }
}

const whale_outline: Str = "M-13 5C"
const cloth_outline: Str = "l-9 11.5 9 11.5H0Z"

fn marks_where(inside: [Element], ring: Element, name: Str, value: Str) -> List<Mark> {
  inside.filter(element => attribute(element.tag, name) == value).map(element => {
    x = element.x + number(element.tag, "x") + number(element.tag, "cx")
    y = element.y + number(element.tag, "y") + number(element.tag, "cy")
    mark(x - ring.x, y - ring.y)
  })
}

fn paths_where(inside: [Element], name: Str, value: Str) -> List<Mark> {
  inside
    .filter(element => attribute(element.tag, name) == value)
    .flat_map(path => marks_along(path))
}

// Returns the words that the key has beside a seat's figure.
fn caption(inside: [Element], id: Str) -> Text {
  figure = inside[with_id(inside, id) + 1].tag
  sample = inside.last_where(element => element.tag == figure) else panic("there should be a key")
  joined(lines_of(inside).filter(line => {
    sample.x < line.x < sample.x + 200.0 and (sample.y - line.y).abs() < 12.0
  }))
}

// The turns are in the order that they're read in. `foot` is all the print below the last of them.
pub data Reading { description: Text, turns: List<Billing>, foot: Text, ornate: Text, tent: Tent }

pub fn read_poster(svg: Str) -> Reading {
  all = elements(svg)
  tent = with_id(all, "tent")
  tent_top = all[tent].y
  tent_bottom = tent_top + number(all[tent + 1].tag, "height")
  lines = lines_of(all)
  [_, _, width, height] =
    decimals(attribute(all[0].tag, "viewBox") else "") else panic("the sheet should have a size")
  expect lines.all(line => 0.0 < line.x < width and 0.0 < line.y < height)

  above = lines.filter(line => line.y < tent_top)
  presents = above.find_where(line => line.words.ends_with("PRESENTS"))
    else panic("there should be a masthead")
  below = lines.filter(line => line.y > tent_bottom)
  var turns: List<List<Line>> = [copy above[presents + 1..]]
  for cell in below.filter(line => line.group != none).chunks_by(line => line.group) {
    expect is_read_after(cell, turns[turns.size - 1])
    turns.push(copy cell)
  }

  // The last turn may be shorter than its neighbors.
  lowest = turns.map(turn => turn[turn.size - 1].y).max() else panic("there's a headliner")
  Reading {
    description: unescaped(between(svg, "<desc>", "</desc>")),
    turns: turns.map(turn => billing(turn)),
    foot: joined(below.filter(line => line.y > lowest)),
    ornate: ornate_words(all),
    tent: read_tent(all),
  }
}
