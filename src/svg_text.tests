// Reads the attributes and words of an SVG, for the proofreader and the surveyor. Like them, it
// shares no code with what draws the poster.

pub fn attribute(tag: Str, name: Str) -> Str? {
  rest = try tag.cut_text(" {name}=").1
  rest[1..].cut_text(rest[..1]).0
}

// An attribute that's left out is 0, as in SVG.
pub fn number(tag: Str, name: Str) -> F64 { decimal(attribute(tag, name) else "0") }

pub fn decimal(text: Str) -> F64 { text.to_float() else panic("'{text}' should be a number") }

pub fn decimals(text: Str) -> List<F64> { text.words().map(word => decimal(word)) }

pub fn unescaped(words: Str) -> Text {
  words.replace("&#39;", "'").replace("&lt;", "<").replace("&gt;", ">").replace("&amp;", "&")
}
