import ./proofreader
import ./surveyor

const face = Face { style: :bold, size: 20.0, ink: svg.red }

expect balanced_lines("fed the cat", :bold, 20.0) == ["fed the cat"]
expect balanced_lines("one two one two one two", :bold, 9.5) == ["one two one", "two one two"]
expect wrap("a 夜中に猫", :bold, 2.2) == ["a 夜", "中に", "猫"]

test "markup in the words is shown as words" {
  var column = Column { center: 100.0, width: 200.0, bottom: 0.0, medium: :long_poster }
  column.print("<b>&", face)
  expect column.drawing.text().contains(">&lt;b&gt;&amp;</text>")
  expect column.bottom.is_near(23.2, 0.01)
}

test "words that the ornate type lacks are set in bold" {
  var column = Column { center: 100.0, width: 200.0, bottom: 0.0, medium: :long_poster }
  column.print("ПЕЛА", Face { ..face, style: :ornate })
  expect column.drawing.text().contains(">ПЕЛА</text>")
}

test "a paragraph is set in bold" {
  var column = Column { center: 100.0, width: 200.0, bottom: 0.0, medium: :long_poster }
  column.print("LA ".repeat(100), Face { ..face, style: :ornate })
  expect not column.drawing.text().contains("<use")
}

test "ornate type takes 160 characters, and no more" {
  length = each(160, 161)
  var column = Column { center: 100.0, width: 200.0, bottom: 0.0, medium: :long_poster }
  column.print("É".repeat(length), Face { ..face, style: :ornate })
  expect column.drawing.text().contains("<use") == (length == 160)
}

type Room = Int where 2 <= it <= 40

test "wrapping loses no character, and overfills no line" (words: List<Text>, room: Room) {
  text = words.join(" ")
  style = each(Style.all)
  lines = balanced_lines(text, style, F64(room))
  expect lines.join("").replace(" ", "") == text.replace(" ", "")
  for line in lines {
    expect ems(line, style) <= F64(room) + 0.001 or unicode.grapheme_count(line) == 1
  }
}

fn on_paper(width: F64, words: Str, style: Style, size: F64) -> Column {
  var column = Column { center: 0.0, width, bottom: 0.0, medium: :paper(10.0) }
  column.print(words, Face { ..face, style, size })
  column
}

fn numbers(column: Column, attribute: Str) -> List<F64> {
  column.drawing.text().split_text(" {attribute}=\"").filter_map(rest => rest.cut('"').0.to_float())
}

expect numbers(on_paper(200.0, "fed", :bold, 4.0), "font-size") == [10.0]

test "on paper, words wrap before they're too small or too wide" (words: Text, room: Room) {
  set_time_limit(120s)
  text = each(words, "a {"👩\u{200d}".repeat(50)}🍼 b", "\u{1100}".repeat(200))
  column = on_paper(10.0 * F64(room), text, each(Style.bold, Style.italic), each(4.0, 12.0, 50.0))
  expect numbers(column, "font-size").all(size => size >= 10.0)
  expect numbers(column, "textLength").all(length => length <= column.width)
}

test "a narrow column on paper keeps a word whole" {
  expect on_paper(150.0, "STERILISED IT", :ornate, 50.0).drawing.text().contains(">STERILISED<")
}

test "on paper, an accent is kept clear of the line above" {
  expect on_paper(200.0, "É", :ornate, 50.0).bottom
    > on_paper(200.0, "E", :ornate, 50.0).bottom + 8.0
}

test "on paper, two accents on one plain letter are kept clear of the line above" {
  expect on_paper(200.0, "Ễ", :bold, 50.0).bottom > on_paper(200.0, "É", :bold, 50.0).bottom + 8.0
}

test "English after right-to-left words is set apart, wherever the lines break" (room: Room) {
  words = each("שרתי", "שרתי 5 CALPOL לתינוקת", "ש".repeat(45), "ש {"👩\u{200d}".repeat(20)}🍼")
  medium = each(Medium.long_poster, Medium.paper(10.0))
  var column = Column { center: 0.0, width: 10.0 * F64(room), bottom: 0.0, medium }
  column.print_with_english(words, ", Before the Sea", face)
  lines = proofreader.lines_in(column.drawing.text())
  for (wanted, is_right_to_left) in [(words, true), (", Before the Sea", false)] {
    found = lines.filter(line => line.is_right_to_left == is_right_to_left).map(line => line.words)
    expect found.join("").replace(" ", "") == wanted.replace(" ", "")
  }
}

fn ornate_lines(words: Str) -> List<surveyor.Line> {
  surveyor.survey(on_paper(1000.0, words, :ornate, 50.0).drawing.text()).lines
}

test "no accent is drawn over another, wherever they're typed" {
  pieces: List<Str> = ["I", "É", " ", "\u{300}", "\u{302}", "\u{303}", "\u{308}", "\u{327}"]
  words = "{each(pieces)}{each(pieces)}{each(pieces)}{each("", "I", "\u{301}", "\u{327}")}"
  expect not ornate_lines(words).any(line => line.has_blot())
}

test "no Latin letter's accents overlap, though one above and one below stay ornate" {
  for code in 0xc0..0x1f00 {
    letter = unicode.upper("{Char.of(u32(code)) else continue}")
    expect (letter, ornate_lines(letter).any(line => line.has_blot())) == (letter, false)
  }

  expect ornate_lines("ḈÀ ÎÏ")[0].marks.size == 5
}
