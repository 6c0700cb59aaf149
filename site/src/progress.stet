// The stars that the player has won, which the browser keeps.
import json { Json }
import storage
import ./open_line { Pattern, free_play }
import ./row { Row }
import ./specials { special, special_name }
import ./stations { Level, Line, stations }

// The most stars won on each level, by the level's name.
data Progress { stars: Map<Text, Int> = Map() }
Progress is Json

live saved = storage.slot("progress", Progress {})

pub fn stars(name: Str) -> Int { @saved.value.stars.get(name) else 0 }

pub fn award(name: Str, won: Int) {
  @saved.change(it => it.stars[name] = max(it.stars.get(name) else 0, won))
}

// Where the player left off on a line.
pub fn next_level(line: Line) -> Level {
  match line {
    :main_line => next_station()
    :specials => next_special()
    :open_line => free_play(Row(Pattern.sorting.rings))
  }
}

// The first station that has yet to be won, or else the last.
fn next_station() -> Level {
  stations.first_where(station => stars(station.name) == 0) else stations[stations.size - 1]
}

fn next_special() -> Level {
  var number = 1
  while stars(special_name(number)) > 0 { number += 1 }
  special(number)
}
