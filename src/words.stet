// Small pieces of English.
import ./event { Moon, moons_per_year }

const cardinals = "no one two three four five six seven eight nine ten eleven twelve thirteen fourteen fifteen sixteen seventeen eighteen nineteen".split(
  ' '
).map(word => "{word}")

const tens =
  "twenty thirty forty fifty sixty seventy eighty ninety".split(' ').map(word => "{word}")

// Numbers below a hundred are spelled out.
pub fn number(n: Int) -> Text {
  require n >= 0

  if n < 20 { return cardinals[n] }
  if n >= 100 { return n.with_commas() }
  if n % 10 == 0 { tens[n / 10 - 2] } else { "{tens[n / 10 - 2]}-{cardinals[n % 10]}" }
}

// As in "one moon" or "three moons".
pub fn counted(n: Int, noun: Str) -> Text { "{number(n)} {noun}{if n == 1 { "" } else { "s" }}" }

pub fn ordinal(n: Int) -> Text {
  require n >= 1

  if n < 100 { return spelled_ordinal(number(n)) }
  suffix = match n % 10 {
    _ if 11 <= n % 100 <= 13 => "th"
    1 => "st"
    2 => "nd"
    3 => "rd"
    else => "th"
  }

  "{n}{suffix}"
}

const irregular_endings: List<(Text, Text)> = [
  ("one", "first"),
  ("two", "second"),
  ("three", "third"),
  ("ve", "fth"),
  ("ght", "ghth"),
  ("nine", "ninth"),
  ("y", "ieth"),
]

fn spelled_ordinal(cardinal: Str) -> Text {
  for (ending, changed) in irregular_endings {
    if cardinal.strip_suffix(ending) is some(stem) { return "{stem}{changed}" }
  }

  "{cardinal}th"
}

pub fn capitalized(text: Str) -> Text {
  claim result.size == text.size
  claim if not text.is_empty() {
    result[0] == text[0].upper_ascii() and result.bytes[1..] == text.bytes[1..]
  }

  first = text.first_bytes(1)
  "{first.upper_ascii()}{text[first.size..]}"
}

// Goes round the choices, so that the same words aren't used twice running.
pub fn in_turn(choices: [Text], turn: Size) -> Str { choices[turn % choices.size] }

// As in "a, b and c".
pub fn listed(items: [Text]) -> Text {
  if items.size < 2 { return items.join("") }
  "{items[..items.size - 1].join(", ")} and {items[items.size - 1]}"
}

// As in "the third year".
pub fn year(moon: Moon) -> Text { "the {ordinal(moon / moons_per_year + 1)} year" }

expect counted(1, "moon") == "one moon" and counted(1200, "moon") == "1,200 moons"

expect [2, 5, 8, 12, 13, 20, 29, 112, 121].map(n => ordinal(n)).join(" ")
  == "second fifth eighth twelfth thirteenth twentieth twenty-ninth 112th 121st"

expect capitalized("the Knee") == "The Knee" and capitalized("") == ""
expect listed(["a"]) == "a" and listed(["a", "b", "c"]) == "a, b and c"
expect year(11) == "the first year" and year(12) == "the second year"
