// Which way the user's words read. A viewer orders the letters of a line, but has to be told which
// way the line itself runs.
import unicode

// Goes by the first letter. Unicode keeps these ranges for scripts that run from right to left.
pub fn is_right_to_left(words: Str) -> Bool {
  (_, rest) = unicode.split_prefix_where(words, c => not unicode.is_letter(c))
  first = rest.chars.first() else return false
  Int(first) is 0x590..=0x8ff | 0xfb1d..=0xfdff | 0xfe70..=0xfeff | 0x10800..=0x10fff
    | 0x1e800..=0x1efff
}

// Whether the words open a stretch with a direction of its own and don't close it, so that it would
// take in whatever followed them on their line.
pub fn is_left_open(words: Str) -> Bool {
  var embeddings = 0, isolates = 0
  for c in words.chars {
    match c {
      '\u{202a}' | '\u{202b}' | '\u{202d}' | '\u{202e}' => embeddings += 1
      '\u{202c}' => embeddings = max(embeddings - 1, 0)
      '\u{2066}'..='\u{2068}' => isolates += 1
      '\u{2069}' => isolates = max(isolates - 1, 0)
      else => {}
    }
  }

  embeddings + isolates > 0
}
