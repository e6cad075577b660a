// Sets words in centered columns, shrinking and wrapping them so that they always fit.
import markup
import unicode
import ./direction
import ./medium { Medium }
import ./svg { Point, short }
import ./wood_type

pub type Style = ornate | bold | italic

// `size` is the largest that the words are set in.
pub data Face { style: Style, size: F64, ink: Str }

// Words shrink to this share of their size before they take another line.
const least_shrink = 0.66

// A whole paragraph of ornate type is hard to read and slow to show, so it's set in bold.
const longest_ornate = 160

// On paper, a word of up to this many ems shrinks further, so that a narrow column won't break it.
const longest_whole_word = 12.0

// `bottom` is where the next line will go.
pub data Column { center: F64, width: F64, bottom: F64, medium: Medium, drawing: Html = "" }

pub fn Column.skip(edit self, height: F64) { @bottom += height }

// Every line runs the way that the words begin.
pub fn Column.print(edit self, words: Str, face: Face) {
  if face.style == :ornate
      and (words.char_count() > longest_ornate or not wood_type.can_set(words)) {
    return @print(words, Face { ..face, style: :bold })
  }

  (lines, size) = @fit(words, face)
  is_right_to_left = direction.is_right_to_left(words)
  for line in lines {
    middle = @place_line(line, face.style, size)
    @drawing.add(
      if face.style == :ornate {
        wood_type.line(line, middle, size, face.ink)
      } else {
        plain_line(line, middle, Face { ..face, size }, is_right_to_left)
      }
    )
  }
}

// Runs the poster's own English on from the user's words. It keeps its order, whatever theirs is.
pub fn Column.print_with_english(edit self, words: Str, english: Str, face: Face) {
  require face.style != :ornate

  whole = "{words}{english}"
  is_right_to_left = direction.is_right_to_left(words)
  if not is_right_to_left and not direction.is_left_open(words) { return @print(whole, face) }

  (lines, size) = @fit(whole, face)
  var unset = words
  for line in lines {
    own = line.first_bytes(unset.size)
    unset = unset[own.size..].trim_prefix(" ")  // A space is lost where a line breaks.
    middle = @place_line(line, face.style, size)
    @drawing.add(mixed_line(own, line[own.size..], middle, Face { ..face, size }, is_right_to_left))
  }
}

// Breaks the words into lines, and finds the size at which the widest of them fits.
fn Column.fit(self, words: Str, face: Face) -> (List<Text>, F64) {
  lines = @lines(words, face)
  widest = lines.map(line => ems(line, face.style)).max() else return (lines, face.size)
  (lines, @medium.legible(min(face.size, @width / widest)))
}

// Moves down past a line, and returns the middle of its baseline.
fn Column.place_line(edit self, line: Str, style: Style, size: F64) -> Point {
  if @medium is :paper(_) { @skip(headroom(line, style) * size) }
  middle = Point { x: @center, y: @bottom + 0.86 * size }
  @skip(if style == :ornate { 1.02 * size } else { 1.16 * size })
  middle
}

// Sets two phrases in plain faces on one line, no larger than the second's size. If they'd then be
// too small, or this isn't on paper, they take a line each.
pub fn Column.print_run_in(
  edit self,
  first: Str,
  first_face: Face,
  second: Str,
  second_face: Face,
) {
  (first_ems, second_ems) = (ems(first, first_face.style), ems(second, second_face.style))
  total = first_ems + 0.3 + second_ems
  if @medium is :paper(least) and total * least <= @width {
    size = @medium.legible(min(second_face.size, @width / total))
    left = Point { x: @center + (first_ems - total) * size / 2.0, y: @bottom + 0.86 * size }
    right = Point { ..left, x: @center + (total - second_ems) * size / 2.0 }
    @drawing.add(plain_line(first, left, Face { ..first_face, size }))
    @drawing.add(plain_line(second, right, Face { ..second_face, size }))
    @bottom += 1.16 * size
  } else {
    @print(first, first_face)
    @print(second, second_face)
  }
}

fn Column.lines(self, words: Str, face: Face) -> List<Text> {
  room = @width / (face.size * least_shrink)
  match @medium {
    :long_poster => balanced_lines(words, face.style, room)
    :paper(least_size) => legible_lines(words, face.style, room, @width / least_size)
  }
}

// A line may take more than `room` ems to keep a word whole, but never more than `most_room`.
fn legible_lines(words: Str, style: Style, room: F64, most_room: F64) -> List<Text> {
  longest = words.split(' ').map(word => ems(word, style)).max() else return []
  legible_room = min(max(room, min(longest, longest_whole_word)), most_room)
  balanced_lines(words, style, legible_room).flat_map(line => cut_to_fit(line, style, legible_room))
}

// A plain line has room for one accent on a capital, but not for two, as in Vietnamese.
fn headroom(line: Str, style: Style) -> F64 {
  if style == :ornate { return wood_type.headroom(line) }
  if line.is_ascii() { return 0.0 }
  accents = unicode.split_where(unicode.nfd(line), c => c is not '\u{300}'..='\u{36f}')
  if accents.any(stack => stack.char_count() > 1) { 0.2 } else { 0.0 }
}

// What counts as one letter, such as a chain of joined emoji, may be wider than a whole line.
fn cut_to_fit(line: Str, style: Style, room: F64) -> List<Text> {
  if ems(line, style) <= room or unicode.grapheme_count(line) > 1 { return [line] }
  wrap(line.chars.map(character => "{character}").join(" "), style, room)
    .map(piece => piece.replace(" ", ""))
}

// Each part is an element of its own, so that nothing in the first can reorder the English.
fn mixed_line(first: Str, english: Str, middle: Point, face: Face, is_right_to_left: Bool) -> Html {
  if first.is_empty() { return plain_line(english, middle, face) }
  if english.is_empty() { return plain_line(first, middle, face, is_right_to_left) }

  left = Point { ..middle, x: middle.x - (ems(english, face.style) + hair_space) * face.size / 2.0 }
  right = Point { ..middle, x: middle.x + (ems(first, face.style) + hair_space) * face.size / 2.0 }
  "{plain_line(first, left, face, is_right_to_left)}{plain_line(english, right, face)}"
}

// This many ems keep the two parts from touching.
const hair_space = 0.05

// The viewer picks the font, so `textLength` holds the line to the width that was measured.
fn plain_line(line: Str, middle: Point, face: Face, is_right_to_left: Bool = false) -> Html {
  order: Literal? = if is_right_to_left { "rtl" } else { none }
  embedding: Literal? = if is_right_to_left { "embed" } else { none }
  """
    <text class="{face.style.name}" x="{short(middle.x)}" y="{short(middle.y)}" font-size="{short(face.size)}" fill="{face.ink}" textLength="{short(ems(line, face.style) * face.size)}" lengthAdjust="spacingAndGlyphs" direction="{order}" unicode-bidi="{embedding}">{line}</text>

    """
}

pub const style_sheet: Html = """
  <style>
  text \{ font-family: "Times New Roman", "Liberation Serif", Times, serif; text-anchor: middle }
  .bold \{ font-weight: bold }
  .italic \{ font-style: italic }
  </style>
  """

// Wraps into as few lines as fit in `room` ems, and then evens out their lengths.
fn balanced_lines(words: Str, style: Style, room: F64) -> List<Text> {
  var lines = wrap(words, style, room), too_narrow = room / 2.0, wide_enough = room
  if lines.size <= 1 or words.split(' ').any(word => ems(word, style) > room) { return lines }
  for _ in 0..6 {
    tried = (too_narrow + wide_enough) / 2.0
    narrower = wrap(words, style, tried)
    if narrower.size <= lines.size and narrower.join(" ") == words {
      lines = narrower
      wide_enough = tried
    } else {
      too_narrow = tried
    }
  }

  lines
}

// Breaks at spaces, and inside a word only if it's too long for a line of its own.
fn wrap(words: Str, style: Style, room: F64) -> List<Text> {
  var lines = List<Text>(), line = "", used = 0.0
  for word in words.split(' ') {
    pieces = if ems(word, style) > room { unicode.graphemes(word).list() } else { [word] }
    for index, piece in pieces {
      spaced = if index == 0 and not line.is_empty() { " {piece}" } else { "{piece}" }
      if line.is_empty() or used + ems(spaced, style) <= room {
        line.add(spaced)
        used += ems(spaced, style)
      } else {
        lines.push(line)
        line = piece
        used = ems(piece, style)
      }
    }
  }

  if not line.is_empty() { lines.push(line) }
  lines
}

// Returns the width of the words, as a multiple of their size.
pub fn ems(words: Str, style: Style) -> F64 {
  if style == :ornate { return wood_type.ems(words) }
  var width = 0.0
  for character in words.chars { width += times_width(character) }
  if style == :italic { width * 0.94 } else { width }
}

// These are roughly the widths of Times Bold.
fn times_width(character: Char) -> F64 {
  match character {
    ' ' | ',' | '.' => 0.25
    'i' | 'j' | 'l' | 'f' | 't' | ':' | ';' | '!' | '\'' | '’' | '-' | '(' | ')' => 0.31
    'I' | 's' | 'r' | 'c' | 'e' | 'z' => 0.43
    'm' | 'w' | '&' => 0.8
    'M' | 'W' => 0.97
    'A'..='Z' => 0.7
    else => match unicode.char_width(character) {
      0 => 0.0
      1 => if unicode.is_upper(character) { 0.72 } else { 0.52 }
      else => 1.05
    }
  }
}
