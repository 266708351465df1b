// One copy of the novel: the puzzle, and the details that dress it up.
import random
import ./invent { BookNumber }
import ./novel { Novel }
import ./puzzle { Puzzle }

pub data Volume { number: BookNumber, puzzle: Puzzle, novel: Novel }

pub fn Volume.new(number: BookNumber) -> Volume {
  // The details have a generator of their own, so that they give nothing away.
  rng = random.stream(number, 1)
  Volume { number, puzzle: invent.new_puzzle(number), novel: Novel.new(rng) }
}
