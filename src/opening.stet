// Finds an event's first words, behind its punctuation and quotes. It doesn't judge what they mean.
import unicode

// The two places where an event may be taken to begin.
// - `joined` is past only the `joiners`, which could tie it to the time, as in "3:10 - 3:40". Look
//   here for what's harmless behind any other symbol, as in "🍼 10:30 on the timer".
// - `unquoted` is past all punctuation and symbols, and is empty if its first word is in quotes.
//   Look here for what nothing may hide, as in "3:10 · pm".
pub data Opening { joiners: Str, joined: Str, unquoted: Str }

pub fn Opening.new(deed: Str) -> Opening {
  (joiners, joined) = unicode.split_prefix_where(deed, c => is_joiner(c))
  (signs, words) = unicode.split_prefix_where(deed, c => not is_letter_or_number(c))
  is_quoted = not signs.is_empty() and signs.size < quoted_opening(deed).size
  Opening { joiners, joined, unquoted: if is_quoted { "" } else { words } }
}

// Spaces, ASCII's punctuation, dashes and invisible characters are joiners, but a quote never is.
pub fn is_joiner(c: Char) -> Bool {
  match c {
    '"' | '\'' | '0'..='9' | 'A'..='Z' | 'a'..='z' => false
    ' '..='~' | '−' | '–' | '—' | '→' => true
    else => unicode.is_default_ignorable(c)
  }
}

// The first joined word, with the punctuation that belongs in one, as in "America/New_York" or
// "'til".
pub fn Opening.name(self) -> Str {
  unicode.split_prefix_where(@joined, c => {
    unicode.is_letter(c) or c is '.' | '\'' | '’' | '/' | '_'
  }).0
}

// The first unquoted letters, whatever follows them, as in "EST/EDT". Initials are kept together,
// since "P.T.A." isn't "P.T."
pub fn Opening.abbreviation(self) -> Str {
  var end = split_run(@unquoted).0.size
  if end == 1 {
    while @unquoted.get(end) == '.' and split_run(@unquoted[end + 1..]).0.size == 1 { end += 2 }
  }

  @unquoted[..end]
}

// Looks at those of the event's first three runs of letters that aren't in quotes.
pub fn find_early_word(deed: Str, is_wanted: fn(Str) -> Bool) -> Text? {
  quoted = quoted_opening(deed)
  var rest = deed
  for _ in 0..3 {
    (word, after) = split_run(unicode.split_prefix_where(rest, c => not is_letter(c)).1)
    if deed.size - after.size > quoted.size and is_wanted(word) { return word }
    rest = after
  }

  none
}

// Splits off a run of letters, with any accents that were typed separately.
fn split_run(text: Str) -> (Str, Str) {
  unicode.split_prefix_where(text, c => {
    unicode.category(c).label[0] is 'L' | 'M' and not unicode.is_default_ignorable(c)
  })
}

pub fn starts_with_letter(text: Str) -> Bool { text.chars.first() is some(c) and is_letter(c) }

// Unicode counts a few invisible fillers as letters.
fn is_letter(c: Char) -> Bool { unicode.is_letter(c) and not unicode.is_default_ignorable(c) }

fn is_letter_or_number(c: Char) -> Bool {
  c is 'a'..='z' | 'A'..='Z' or is_letter(c) or unicode.category(c).label[0] == 'N'
}

// If a quote opens before the first word, returns the text as far as the last quote, so that quotes
// may hold others. One that's never closed, as in "'til she's fed", quotes nothing.
fn quoted_opening(text: Str) -> Str {
  (_, inside) =
    unicode.split_prefix_where(text, c => not is_quote(c) and not is_letter_or_number(c))
  if not (inside.chars.first() is some(first) and is_quote(first)) { return "" }

  var end = 0
  for (at, c) in unicode.char_indices(inside) {
    after = inside[at + c.utf8_size()..]
    is_apostrophe = c is '\'' | '’' and starts_with_letter(after)
    if at > 0 and is_quote(c) and not is_apostrophe { end = text.size - after.size }
  }

  text[..end]
}

const quotation_marks: List<Int> =
  unicode.property_ranges("Quotation_Mark") else panic("Unicode has that property")

fn is_quote(c: Char) -> Bool {
  quotation_marks.chunks(2).any(ends => ends[0] <= Int(c) <= ends[1])
}
