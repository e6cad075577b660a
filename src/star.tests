expect named(" Mum \u{a0}&\nDad\t")?.name == "Mum & Dad"
expect named("") is none and named(" \t\u{3000}\n") is none

test "a name has up to 60 characters, however many bytes they take" {
  letter = each("a", "é", "夜", "🍼")
  expect named(" {letter.repeat(60)} ")?.name == letter.repeat(60)
  expect named(letter.repeat(61)) is none
}
