// Makes every book that the game can pick at random, since no proof says that the generator ends.
// It takes some minutes: stet build slow/shelf.stet -o tmp/shelf && tmp/shelf
import parallel
import /src/volume { Volume }

const shelf_size = 99_999

fn main() {
  numbers = parallel.filled_by(shelf_size, at => Volume.new(at + 1).number)
  Console.print("Made {numbers.size} books.")
}
