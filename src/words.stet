// Small pieces of English.
import ./event { Moon, moons_per_year }

const cardinals: List<Text> = [
  "no", "one", "two", "three", "four", "five", "six", "seven", "eight", "nine", "ten", "eleven",
  "twelve", "thirteen", "fourteen", "fifteen", "sixteen", "seventeen", "eighteen", "nineteen",
  "twenty",
]

const ordinals: List<Text> = [
  "first", "second", "third", "fourth", "fifth", "sixth", "seventh", "eighth", "ninth", "tenth",
  "eleventh", "twelfth",
]

pub fn number(n: Int) -> Text { cardinals.get(n) else n.with_commas() }

// As in "one moon" or "three moons".
pub fn counted(n: Int, noun: Str) -> Text { "{number(n)} {noun}{if n == 1 { "" } else { "s" }}" }

pub fn ordinal(n: Int) -> Text {
  require n >= 1

  if ordinals.get(n - 1) is some(word) { return word }
  suffix = match n % 10 {
    _ if 11 <= n % 100 <= 13 => "th"
    1 => "st"
    2 => "nd"
    3 => "rd"
    else => "th"
  }

  "{n}{suffix}"
}

pub fn capitalized(text: Str) -> Text {
  first = text.first_bytes(1)
  "{first.upper_ascii()}{text[first.size..]}"
}

// As in "a, b and c".
pub fn listed(items: [Text]) -> Text {
  if items.size < 2 { return items.join("") }
  "{items[..items.size - 1].join(", ")} and {items[items.size - 1]}"
}

// As in "the third year".
pub fn year(moon: Moon) -> Text { "the {ordinal(moon / moons_per_year + 1)} year" }

expect counted(1, "moon") == "one moon" and counted(1200, "moon") == "1,200 moons"
expect [2, 13, 21, 112].map(n => ordinal(n)) == ["second", "13th", "21st", "112th"]
expect capitalized("the Knee") == "The Knee" and capitalized("") == ""
expect listed(["a"]) == "a" and listed(["a", "b", "c"]) == "a, b and c"
expect year(11) == "the first year" and year(12) == "the second year"
