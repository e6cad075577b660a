// Recognizes an am or a pm, and the words that would put a time in the other half of the day.
import ./opening { Opening }

// `rest` is what follows the `spelling`.
pub data AmOrPm { spelling: Str, rest: Str }

const spaced_spellings: [Str] = ["a m", "a. m.", "p m", "p. m."]

// Finds the am or pm that the text begins with. It may have dots, and anything but a letter ends
// it.
pub fn am_or_pm(text: Str, may_have_space: Bool = false) -> AmOrPm? {
  start = text.trim_start_chars(".")
  if start.get(0) is not some('a' | 'A' | 'p' | 'P') { return none }
  if may_have_space {
    for spelling in spaced_spellings {
      if starts_with_phrase(start, spelling) {
        return AmOrPm { spelling, rest: start[spelling.size..] }
      }
    }
  }

  second = start[1..].trim_start_chars(".")
  if second.get(0) is not some('m' | 'M') or opening.starts_with_letter(second[1..]) { return none }

  rest = if start[1] == '.' { second[1..].trim_prefix(".") } else { second[1..] }
  AmOrPm { spelling: start[..start.size - rest.size], rest }
}

fn AmOrPm.part(self) -> PartOfDay {
  if @spelling[0] is 'a' | 'A' { :am } else { :pm }
}

// Returns the hour as a 24-hour clock shows it, or none if this can't follow that hour.
pub fn AmOrPm.hour_of_day(self, hour: Int) -> Int? {
  match @part() {
    :am if hour <= 12 => hour % 12
    :pm if 1 <= hour <= 23 => hour % 12 + 12
    else => none
  }
}

// The first and last hours that a 24-hour clock would put in the wrong half of the day.
type Hours = (Int, Int)

// An event can name a part of the day in two ways, and each has its own hours. It may begin with
// the `phrase`, or with any spelling of an am or a pm, or it may have the row's name as an early
// word. Hour 0 isn't doubted for an early word, since only a 24-hour clock shows it.
table PartOfDay | phrase: Str?       | at_start: Hours | as_early_word: Hours? {
  am            | none               | (12, 12)        | none
  pm            | none               | (0, 11)         | (1, 11)
  morning       | "in the morning"   | (12, 12)        | (12, 12)
  afternoon     | "in the afternoon" | (0, 11)         | (1, 11)
  evening       | "in the evening"   | (0, 11)         | (1, 11)
  night         | "at night"         | (6, 12)         | (6, 12)
  tonight       | "tonight"          | (6, 12)         | (6, 12)
  midnight      | "midnight"         | (11, 12)        | (6, 12)
}

fn is_among(hour: Int, hours: Hours?) -> Bool {
  hours is some((first, last)) and first <= hour <= last
}

// Returns the words at an event's start that would put this hour in the other half of the day.
pub fn start_against(hour: Int, start: Opening) -> Text? {
  if am_or_pm(start.unquoted, may_have_space: true) is some(half)
      and is_among(hour, half.part().at_start) {
    return half.spelling
  }

  for part in PartOfDay.all {
    phrase = part.phrase else continue
    if is_among(hour, part.at_start) and starts_with_phrase(start.joined, phrase) { return phrase }
  }

  none
}

// Returns the early word of an event that would put this hour in the other half of the day.
pub fn early_word_against(hour: Int, deed: Str) -> Text? {
  opening.find_early_word(deed, word => {
    PartOfDay.from_name(word.lower_ascii()) is some(part) and is_among(hour, part.as_early_word)
  })
}

fn starts_with_phrase(text: Str, phrase: Str) -> Bool {
  text.first_bytes(phrase.size).equals_no_case_ascii(phrase)
    and not (text.get(phrase.size) is some(next) and next.is_letter())
}
