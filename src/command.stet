// Reads a line that the player has typed.
import ./life { Kind }
import ./place { Direction }

pub type Target = here | vent | top | way(Direction) | creature(Kind) | named(List<Text>)

pub type Command =
  | go(Target)
  | back
  | abandon(Target)
  | bury(Target)
  | call(Target)
  | prop
  | wait
  | crack
  | look(Target)
  | listen
  | map
  | passage
  | wishes
  | help
  | quit
  | blank

// A line that's no other command is taken as somewhere to go.
pub fn parse(line: Str) -> Command {
  claim (result is :bury(_)) == (keywords(line).first() == "bury")
  claim (result is :call(_)) == (keywords(line).first() == "call")
  claim (result == :prop) == (keywords(line).first() == "prop")
  claim (result == :crack) == (keywords(line) == ["crack"])

  words = keywords(line)

  // No line fits two of these patterns, so their order doesn't matter.
  match words[..] {
    [] => :blank

    // These take a target.
    ["abandon" | "seal" | "a", ..] => :abandon(target(words[1..]))
    ["bury", ..] => :bury(target(words[1..]))
    ["call", ..] => :call(target(words[1..]))
    ["look" | "l" | "examine" | "x" | "remember", ..] => :look(target(words[1..]))

    // These ignore any words that follow.
    ["prop", ..] => :prop
    ["listen" | "news" | "ask" | "talk", ..] => :listen

    // These have to be the whole line.
    ["wait" | "z"] => :wait
    ["crack"] => :crack
    ["map" | "m"] => :map
    ["passage" | "p" | "rooms"] => :passage
    ["wishes"] => :wishes
    ["help" | "h" | "?"] => :help
    ["quit" | "q" | "exit"] => :quit

    else => going(words)
  }
}

// Reads somewhere to go, which may follow a verb for going, or BACK, or both. RETURN alone is
// BACK, and so is B at the start of the line.
fn going(words: [Text]) -> Command {
  if words is ["return"] { return :back }
  has_verb = words is ["go" | "flow" | "bud" | "swell" | "return", _, ..]
  way = if has_verb { words[1..] } else { words }
  says_back = way[0] == "back" or words[0] == "b"
  if not says_back { return :go(target(way)) }
  if way.size == 1 { return :back }

  // You can go back only to a place. Anything else is left as a name, which no room has.
  place = target(way[1..])
  if place is :vent | :top | :named(_) { :go(place) } else { :go(:named(copy way)) }
}

// The words that matter, in lower case. Names are compared in this form too.
pub fn keywords(text: Str) -> List<Text> {
  var plain = ""
  for char in text.chars {
    if char is not ('.' | ',' | '!' | '\'' | '’' | '"') { plain.push_char(char.lower_ascii()) }
  }

  plain.words().filter(word => word is not ("the" | "to" | "at")).map(word => "{word}")
}

fn target(words: [Text]) -> Target {
  match words.join(" ") {
    "" | "here" | "around" => :here
    "vent" | "v" => :vent
    "top" | "t" => :top
    "north" | "n" => :way(:toward(:north))
    "east" | "e" => :way(:toward(:east))
    "south" | "s" => :way(:toward(:south))
    "west" | "w" => :way(:toward(:west))
    "up" | "u" => :way(:up)
    "down" | "d" => :way(:down)
    "worms" => :creature(:tubeworms)
    "fish" => :creature(:lanternfish)
    "eggs" => :creature(:octopus)
    name => if Kind.from_name(name) is some(kind) { :creature(kind) } else { :named(copy words) }
  }
}

expect parse("N") == :go(:way(:toward(:north))) and parse("  go up. ") == :go(:way(:up))
expect parse("go to the Whale's Rest") == :go(:named(["whales", "rest"]))
expect parse("cradle") == :go(:named(["cradle"])) and parse("go back") == :back
expect parse("abandon") == :abandon(:here) and parse("a w") == :abandon(:way(:toward(:west)))
expect parse("look at the vent") == :look(:vent) and parse(" \t") == :blank
expect parse("bury the octopus") == :bury(:creature(:octopus))
expect parse("CALL the fish") == :call(:creature(:lanternfish)) and parse("call") == :call(:here)
expect parse("PROP") == :prop and parse("prop up the east face") == :prop

// A verb for going needs more words, and B after one isn't BACK. RETURN alone is BACK.
expect parse("go") == :go(:named(["go"])) and parse("go b") == :go(:named(["b"]))
expect parse("return") == :back and parse("return to the vent") == :go(:vent)

// These can't be undone, so they aren't guessed from a longer line.
expect parse("crack open") is :go(:named(_)) and parse("quit it") is :go(:named(_))
