// The ornate type. Its letters are drawn, so they look the same whatever fonts the viewer has.
import markup
import unicode
import ./svg { Point, cream, short }

// One block of type. wood_type.txt describes the fields.
data Sort {
  width: F64,
  heavy: Text,
  light: Text,
  solid: Text,
  heads: List<F64>,
  feet: List<F64>,
  spurs: List<F64>,
}

const source: Str = embed "wood_type.txt"

const sorts: Map<Char, Sort> =
  Map.of(source.lines().filter(line => not line.starts_with("#")), line => read_sort(line))

const units_per_em = 128.0
const word_space = 30.0
const tracking = 10.0
const shade: Str = "#cf9433"

fn read_sort(line: Str) -> (Char, Sort) {
  [name, width, heavy, light, solid, heads, feet, spurs] =
    line.split('|').list() else panic("a sort has eight columns")
  sort = Sort {
    width: number(width),
    heavy,
    light,
    solid,
    heads: heads.words().map(word => number(word)),
    feet: feet.words().map(word => number(word)),
    spurs: spurs.words().map(word => number(word)),
  }

  (name.chars.first() else panic("a sort has a character"), sort)
}

fn number(word: Str) -> F64 { word.to_float() else panic("a position is a number") }

// Path data for an accent, measured from the middle of the letter's top.
table accent(mark: Char) -> Str? {
  '\u{300}' => "M-12-22L6-9"
  '\u{301}' => "M12-22L-6-9"
  '\u{302}' => "M-14-9L0-20L14-9"
  '\u{303}' => "M-17-11Q-9-22 0-15T17-19"
  '\u{308}' => "M-13-14h1M12-14h1"
  '\u{327}' => "M0 100Q14 116-6 117"
  else      => none
}

const cedilla: Char = '\u{327}'

// A letter has one place for an accent above it and one below, and a space has neither.
pub fn can_set(words: Str) -> Bool {
  var is_free_above = false, is_free_below = false
  for c in unicode.nfd(words).chars {
    if c == ' ' or sorts.has(c) {
      is_free_above = c != ' '
      is_free_below = c != ' '
    } else if c == cedilla and is_free_below {
      is_free_below = false
    } else if c != cedilla and accent(c) is not none and is_free_above {
      is_free_above = false
    } else {
      return false
    }
  }

  true
}

fn advance(character: Char) -> F64 {
  if character == ' ' { return word_space }
  if sorts.get(character) is some(sort) { sort.width + tracking } else { 0.0 }
}

// Returns the width of the words, as a multiple of their size.
pub fn ems(words: Str) -> F64 {
  var units = 0.0
  for character in unicode.nfd(words).chars { units += advance(character) }
  units / units_per_em
}

// Returns how far the words' accents rise above a line of plain capitals, as a multiple of their
// size.
pub fn headroom(words: Str) -> F64 {
  if unicode.nfd(words).chars.any(c => accent(c) is not none) { 22.0 / units_per_em } else { 0.0 }
}

// Sets one line, centered on `middle` at its baseline. With a `radius`, the line is arched.
pub fn line(words: Str, middle: Point, size: F64, ink: Str, radius: F64? = none) -> Html {
  require can_set(words)

  scale = size / units_per_em
  var letters = List<Html>(), left = -ems(words) * units_per_em / 2.0, last_center = 0.0
  for character in unicode.nfd(words).chars {
    if accent(character) is some(mark) {
      letters.push("""
        <path d="{mark}" transform="{placing(last_center, radius, scale)}" fill="none" stroke="{ink}" stroke-width="9" stroke-linecap="round"/>
        """)
    } else if sorts.get(character) is some(sort) {
      last_center = left + sort.width / 2.0
      letters.push("""
        <use href="#sort{Int(character)}" x="{-sort.width / 2.0}" transform="{placing(last_center, radius, scale)}"/>
        """)
    }

    left += advance(character)
  }

  """
    <g transform="translate({middle.pair()}) scale({scale.round_to(4)})" fill="{ink}" stroke="{ink}"><title>{words}</title>{letters}</g>

    """
}

fn placing(center: F64, radius: F64?, scale: F64) -> Text {
  arch = radius else return "translate({short(center)} -100)"
  degrees = (center * scale / arch).to_degrees().round_to(2)
  "rotate({degrees} 0 {short(arch / scale)}) translate(0 -100)"
}

// The definitions that each `line` refers to.
pub fn type_case() -> Html {
  """
    <defs>
    <path id="serif" d="M-5-26Q-7-9-18-9Q-22 1-13 1Q-5 1 0-6Q5 1 13 1Q22 1 18-9Q7-9 5-26Z"/>
    <path id="spur" d="M0-15Q8-4 18 0Q8 4 0 15Q-8 4-18 0Q-8-4 0-15Z"/>
    {sorts.map((character, sort) => define(Int(character), sort))}</defs>

    """
}

// A heavy stroke is three light ones side by side, so that it's thick where it's upright, as a
// broad pen would make it. The letter is then printed over its own shade, and given an inline.
fn define(code: Int, sort: Sort) -> Html {
  var trimmings = List<Html>(), jewels = List<Html>()
  for x in sort.heads {
    trimmings.push("<use href='#serif' transform='matrix(1 0 0 -1 {x} 0)'/>")
  }

  for x in sort.feet { trimmings.push("<use href='#serif' x='{x}' y='100'/>") }
  for x in sort.spurs {
    trimmings.push("<use href='#spur' x='{x}' y='50'/>")
    jewels.push("<path d='M{x} 42l6 8-6 8-6-8Z' fill='{cream}' stroke='none'/>")
  }

  """
    <path id="stroke{code}" d="{sort.heavy}"/>
    <g id="body{code}" stroke-width="0"><g fill="none" stroke-width="10" stroke-linejoin="round"><use href="#stroke{code}" x="-5"/><use href="#stroke{code}"/><use href="#stroke{code}" x="5"/><path d="{sort.light}"/></g><path d="{sort.solid}"/>{trimmings}</g>
    <g id="sort{code}"><g fill="{shade}" stroke="{shade}"><use href="#body{code}" x="6" y="6"/><use href="#body{code}" x="4" y="4"/></g><use href="#body{code}" x="2" y="2" fill="{cream}" stroke="{cream}"/><use href="#body{code}"/><use href="#stroke{code}" fill="none" stroke="{cream}" stroke-width="3.6" stroke-linecap="round" stroke-dasharray="0 9" stroke-dashoffset="-5"/>{jewels}</g>

    """
}
