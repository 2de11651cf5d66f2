// Draws up every numbered puzzle, which shows that the search for each one ends.
import /site/src/rules/puzzle { Level, draw_up, last_number }

fn main() {
  for level in Level.all {
    pars = List.filled_by(last_number, at => draw_up(level, at + 1).par).sorted()
    Console.print("{level.title}: par is from {pars[0]} to {pars[last_number - 1]} motions")
  }
}
