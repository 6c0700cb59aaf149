// An endless supply of numbered puzzles. Each number gives everyone the same one.
import random { Rng }
import ./game { Game, Puzzle }
import ./row { Row }
import ./setter { set_level }
import ./stations { Level }

const brief = "An extra service, fresh from the yard. There's always another after it."

pub fn special_name(number: Int) -> Text { "Special No. {number}" }

pub fn special_number(name: Str) -> Int? { (try name.strip_prefix("Special No. ")).to_int() }

// Plays at random, until it reaches an ending that can't be reached in fewer puffs.
pub fn special(number: Int) -> Level {
  par = if number % 4 == 0 { 3 } else { 2 }
  var rng = random.new(number)
  loop {
    level = set_level(random_game(edit rng, par), special_name(number), brief) catch _ { continue }
    if level.par == par and level.puzzle.chimneys.trains().size is 2..=4 {
      return Level { ..level, line: :specials }
    }
  }
}

fn random_game(edit rng: Rng, puffs: Int) -> Game {
  start = random_trains(edit rng, [3 + rng.below(2), 1 + rng.below(3), 1 + rng.below(2)])
  var game = Game(Puzzle { start, chimneys: Row([]), length: 30, last_turn: 7 })
  var turns = List.filled_by(game.puzzle.last_turn - 1, turn => turn)
  rng.shuffle(edit turns)
  while not game.is_over() {
    // A puff on or beside a ring changes a train's speed, which makes for a better puzzle.
    if turns[..puffs].has(game.turn()) {
      rings = game.row().rings
      game.set_puff(rings[rng.below(rings.size)] + rng.below(3) - 1)
    }

    game = game.hopped()
  }

  game
}

// Lines up trains of these lengths with random gaps, starting from the tunnel.
pub fn random_trains(edit rng: Rng, lengths: [Int]) -> Row {
  var rings = List<Int>(), rear = -3
  for length in lengths {
    for space in rear..rear + length { rings.push(space) }
    rear += length + 1 + rng.below(5)
  }

  Row(rings)
}
