import ./game { Puzzle }
import ./stations { stations }

test "the sentence describes the rings just after the last booking, and not before or later" {
  halt = stations[0].puzzle
  expect outlook(Game(halt, plan: [none, 22])) == "The right number of rings, but not on course."
  expect outlook(Game(halt, plan: [none, 22, none, 1]))
    == "Not on course: 4 rings (1 out of sight) for 3 chimneys."
  expect outlook(Game(Puzzle { ..halt, chimneys: Row([6, 7, 12]) }, plan: [none, none, 12]))
    == "They'll hop away. They have to land there."
  expect outlook(Game(Puzzle { ..halt, chimneys: Row([]) }, plan: [none, 9, 11]))
    == "4 rings in 2 trains."
}

test "each step of a hint says what to do, and only a full one says where" {
  move = Move { turn: 2, space: 7 }
  steps: List<Step> = [
    :let_run,
    :take_back_and_let_run,
    :go_back,
    :puff(move),
    :take_back_and_puff(move),
  ]

  always: List<Text> = [
    "Touch nothing more, and let them run.",
    "Take this puff back, and let them run.",
    "No 3 puffs can save this. Go back a turn or two.",
  ]

  when = "Look closely at turn 2. Ask again to learn where."
  expect steps.map(step => instruction(step, is_full: false))
    == always + [when, "Take this puff back. {when}"]
  expect steps.map(step => instruction(step, is_full: true))
    == always + ["On turn 2, click space 7.", "Take this puff back. On turn 2, click space 7."]
}
