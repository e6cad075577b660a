// Decides which acts have the same words, so that no two turns are printed alike.
import unicode
import ./bill { Act }
import ./ringmaster

// Acts have the same words if they have the same likeness. It's for comparing, and is never
// printed.
pub fn of(act: Act) -> Text { as_seen(ringmaster.deed_in_capitals(act)) }

// Leaves out the differences that don't show in print.
fn as_seen(printed: Str) -> Text {
  if printed.bytes.all(b => b is ' '..='~') { return printed }

  var seen = "", previous = ' '
  for c in unicode.nfd(printed).chars {
    match c {
      '’' => seen.push('\'')  // The ornate type draws both alike.
      '\u{b5}' => seen.push_char('\u{3bc}')
      '\u{0}'..='\u{1f}' | '\u{fffe}' | '\u{ffff}' => seen.push_char('\u{fffd}')  // As in XML.
      else => if not is_unseen(c, previous) { seen.push_char(c) }
    }

    previous = c
  }

  unicode.words(seen).join(" ")
}

// Some invisible characters show by what they do. Overrides reverse letters, and joiners and tags
// reshape emoji and joined scripts.
fn is_unseen(c: Char, previous: Char) -> Bool {
  match c {
    '\u{202d}' | '\u{202e}' => false
    '\u{200c}' | '\u{200d}' | '\u{e0020}'..='\u{e007f}' => previous is ' '..='~'
    else => unicode.is_default_ignorable(c)
  }
}
