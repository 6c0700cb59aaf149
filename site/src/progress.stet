// What the browser keeps: the stars that the player has won, and their game on the open line.
import json { Json }
import storage
import ./game { Game }
import ./open_line { Pattern, free_play, replay, to_code }
import ./row { Row }
import ./specials { special, special_name }
import ./stations { Level, Line, stations }

// The most stars won on each level, by the level's name.
data Progress { stars: Map<Text, Int> = Map() }
Progress is Json

live saved = storage.slot("progress", Progress {})
live open_line_code = storage.slot("open_line", "")

pub fn stars(name: Str) -> Int { @saved.value.stars.get(name) else 0 }

pub fn award(name: Str, won: Int) {
  @saved.change(it => it.stars[name] = max(it.stars.get(name) else 0, won))
}

pub fn keep_open_line(game: Game) { @open_line_code.set(to_code(game)) }

// The open line is as the player left it, and a puzzle starts afresh.
pub fn game_on(level: Level) -> Game {
  if level.line == :open_line and replay(@open_line_code.value) is some(game) { return game }
  Game(level.puzzle)
}

// Where the player left off on a line.
pub fn next_level(line: Line) -> Level {
  match line {
    :main_line => next_station()
    :specials => next_special()
    :open_line => free_play(Row(Pattern.sorting.rings))
  }
}

// The first station that has yet to be won, or else the last.
fn next_station() -> Level {
  stations.first_where(station => stars(station.name) == 0) else stations[stations.size - 1]
}

fn next_special() -> Level {
  var number = 1
  while stars(special_name(number)) > 0 { number += 1 }
  special(number)
}
