// Somewhere for the Bird, a text adventure. It reads a line, and prints the lines that answer it.
import cli
import io
import unicode/wrapping
import ./game { Game }
import ./telling

const page_width = 76.0

// A text adventure in which you are lava, raising an island for a bird.
data Options {
  seed: u32?,  // choose the sea, which is otherwise chosen at random
}

Options is cli.Cli { seed as "--seed N" }

// An indented paragraph is a drawing, and is left as it is.
fn rows(paragraph: Str) -> List<Text> {
  if paragraph.starts_with(" ") { return paragraph.lines().map(row => "{row}") }
  wrapping.at_spaces(paragraph, page_width, word => F64(word.char_count()))
}

fn print(paragraphs: [Text]) {
  for paragraph in paragraphs {
    Console.print("")
    for row in rows(paragraph) { Console.print(row) }
  }

  if not paragraphs.is_empty() { Console.print("") }
}

fn play(seed: u32) {
  var game = Game.new(seed), input = io.stdin()
  print(game.opening())
  while not game.is_over() {
    line = input.read_line() else return print([telling.parting])
    print(game.answer(line.utf8_lossy()))
  }
}

fn main() -> u8 {
  options = cli.read<Options>("bird") catch e { return cli.report(e) }
  play(options.seed else u32(Random.below(1_000_000))) catch e { return io.report(1, "bird: {e}") }
  0
}
