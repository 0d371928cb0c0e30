// Reads a line that the player has typed.
import ./life { Kind }
import ./place { Direction }

pub type Target = here | vent | top | way(Direction) | creature(Kind) | named(List<Text>)

pub type Command =
  | go(Target)
  | back
  | abandon(Target)
  | bury(Target)
  | call(Target)
  | prop
  | wait
  | crack
  | look(Target)
  | listen
  | map
  | rooms
  | wishes
  | help
  | quit
  | blank

// A line that doesn't begin with a verb is taken as somewhere to go.
pub fn parse(line: Str) -> Command {
  claim (result is :bury(_)) == (keywords(line).first() == "bury")
  claim (result is :call(_)) == (keywords(line).first() == "call")
  claim (result == :prop) == (keywords(line).first() == "prop")
  claim (result == :crack) == (keywords(line) == ["crack"])

  words = keywords(line)
  verb = words.first() else return :blank
  rest = words[1..]
  match verb {
    "go" | "flow" | "bud" | "swell" | "return" if rest.first() == "back" =>
      back_to(rest[1..]) else :go(target(rest))
    "go" | "flow" | "bud" | "swell" | "return" if not rest.is_empty() => :go(target(rest))
    "back" | "b" => back_to(rest) else :go(target(words))
    "abandon" | "seal" | "a" => :abandon(target(rest))
    "bury" => :bury(target(rest))
    "call" => :call(target(rest))
    "prop" => :prop
    "look" | "l" | "examine" | "x" | "remember" => :look(target(rest))
    "listen" | "news" | "ask" | "talk" => :listen
    _ if not rest.is_empty() => :go(target(words))
    "return" => :back
    "wait" | "z" => :wait
    "crack" => :crack
    "map" | "m" => :map
    "rooms" | "passage" | "p" => :rooms
    "wishes" => :wishes
    "help" | "h" | "?" => :help
    "quit" | "q" | "exit" => :quit
    else => :go(target(words))
  }
}

// Reads the words after BACK. It's none if they can't be a place, as a direction can't.
fn back_to(words: [Text]) -> Command? {
  if words.is_empty() { return :back }
  place = target(words)
  if place is :vent | :top | :named(_) { :go(place) } else { none }
}

// The words that matter, in lower case. Names are compared in this form too.
pub fn keywords(text: Str) -> List<Text> {
  var plain = ""
  for char in text.chars {
    if char is not ('.' | ',' | '!' | '\'' | '’' | '"') { plain.push_char(char.lower_ascii()) }
  }

  plain.words().filter(word => word is not ("the" | "to" | "at")).map(word => "{word}")
}

fn target(words: [Text]) -> Target {
  match words.join(" ") {
    "" | "here" | "around" => :here
    "vent" | "v" => :vent
    "top" | "t" => :top
    "north" | "n" => :way(:toward(:north))
    "east" | "e" => :way(:toward(:east))
    "south" | "s" => :way(:toward(:south))
    "west" | "w" => :way(:toward(:west))
    "up" | "u" => :way(:up)
    "down" | "d" => :way(:down)
    "worms" => :creature(:tubeworms)
    "fish" => :creature(:lanternfish)
    "eggs" => :creature(:octopus)
    name => if Kind.from_name(name) is some(kind) { :creature(kind) } else { :named(copy words) }
  }
}

expect parse("N") == :go(:way(:toward(:north))) and parse("  go up. ") == :go(:way(:up))
expect parse("go to the Whale's Rest") == :go(:named(["whales", "rest"]))
expect parse("cradle") == :go(:named(["cradle"])) and parse("go back") == :back
expect parse("abandon") == :abandon(:here) and parse("a w") == :abandon(:way(:toward(:west)))
expect parse("look at the vent") == :look(:vent) and parse(" \t") == :blank
expect parse("bury the octopus") == :bury(:creature(:octopus))
expect parse("CALL the fish") == :call(:creature(:lanternfish)) and parse("call") == :call(:here)
expect parse("PROP") == :prop and parse("prop up the east face") == :prop

// These can't be undone, so they aren't guessed from a longer line.
expect parse("crack open") is :go(:named(_)) and parse("quit it") is :go(:named(_))
