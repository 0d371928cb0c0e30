// Somewhere for the Bird, a text adventure.

fn main() { Console.print("SOMEWHERE FOR THE BIRD") }
