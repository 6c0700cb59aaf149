// What the browser keeps: the stars that the player has won, their game on each level, and which
// level each tab is showing.
import json { Json }
import storage
import widgets/toasts
import ./game { Game }
import ./kept
import ./open_line { Pattern, free_play }
import ./row { Row }
import ./specials { special, special_name, special_number }
import ./stations { Level, Line, stations }

// The most stars won on each level, by the level's name.
data Progress { stars: Map<Text, Int> = Map() }
Progress is Json

fn Progress.best(self, name: Str) -> Int { @stars.get(name) else 0 }

fn Progress.award(edit self, name: Str, won: Int) {
  claim @best(name) == won or @best(name) == (old self).best(name) > won

  // The player's best stars never go down, here or on any other level.
  claim every level: Text { @best(level) >= (old self).best(level) }

  @stars[name] = max(@best(name), won)
}

live saved = storage.slot("progress", Progress {})
live open_line_text = storage.slot("open_line", "")
live last_link = storage.slot<Text?>("friends_puzzle", none)

// The code of the friend's puzzle that was opened last, in any tab.
pub live friends_code = @last_link.value

// The player is told once, and not at every move.
var has_failed_to_keep = false

pub fn stars(name: Str) -> Int { @saved.value.best(name) }

pub fn award(name: Str, won: Int) { @saved.change(it => it.award(name, won)) }

// A puzzle's game is kept under a key that includes its start. The open line's start keeps
// changing, and it has just one game to come back to, so that's kept in a slot, with the start in
// its text.
pub fn keep_game(level: Level, game: Game) {
  if level.line == :open_line { keep_open_line(game) } else { keep_puzzle(level, game) }
}

// The game that the player left on a level, or else a new one.
pub fn game_on(level: Level) -> Game {
  left = if level.line == :open_line { kept_open_line() } else { kept_puzzle(level) }
  left else Game(level.puzzle)
}

// A slot gives its own warning if it can't be saved.
fn keep_open_line(game: Game) { @open_line_text.set(kept.open_line_to_text(game)) }

fn kept_open_line() -> Game? { kept.open_line_from_text(@open_line_text.value) }

// Each puzzle has a key to itself, so that two tabs can't lose each other's games as they save.
// There's no end to those keys, so they aren't slots, and the warning has to be given here.
fn keep_puzzle(level: Level, game: Game) {
  is_kept = Storage.set(:local, kept.key(level), kept.to_text(game))
  if not is_kept and not @has_failed_to_keep {
    toasts.show("This browser won't keep your game. Its storage may be full.", kind: :warning)
  }

  @has_failed_to_keep = not is_kept
}

fn kept_puzzle(level: Level) -> Game? {
  Storage.get(:local, kept.key(level)).map(text => kept.resume(level.puzzle, text))
}

// If this can't be saved, a reload only goes to the main line, which isn't worth a warning.
pub fn keep_place(level: Level) { _ = Storage.set(:session, "level", level.name) }

pub fn keep_friends_code(code: Str) { @last_link.set(code) }

// What this tab was showing before a reload. A friend's puzzle is found by the address instead.
pub fn kept_place() -> Level? {
  name = try Storage.get(:session, "level")
  if special_number(name) is some(number) { return special(number) }
  (stations + [next_level(:open_line)]).first_where(level => level.name == name)
}

// Where the player left off on a line.
pub fn next_level(line: Line) -> Level {
  match line {
    :main_line => next_station()
    :specials => special(next_special())
    :open_line => free_play(Row(Pattern.sorting.rings))
  }
}

// The first station that has yet to be won, or else the last.
fn next_station() -> Level {
  stations.first_where(station => stars(station.name) == 0) else stations[stations.size - 1]
}

// The number of the first special that has yet to be won.
fn next_special() -> Int {
  var number = 1
  while stars(special_name(number)) > 0 { number += 1 }
  number
}

// The specials that the player may open. Making one takes a search, so these are just numbers.
pub fn open_specials() -> List<Int> {
  won = @saved.value.stars.keys().filter(name => stars(name) > 0).filter_map(special_number)
  (won + [next_special()]).sorted()
}
