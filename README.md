# Trains of Steam Rings

This is a puzzle game on a web page. Steam rings drift out of a tunnel along a row of spaces, and on each turn every ring hops to the nearest empty space ahead. That makes long trains of rings outrun short ones, and pass right through them. Mathematicians know it as Takahashi and Satsuma's box-ball system.

Before each hop you may add one ring or disperse one, which is called a *puff*. **You win when a hop leaves a ring over every chimney and none anywhere else, on or before the puzzle's last turn.** The fewer puffs you use, the more stars you earn.

## Win the first station

You need Stet, and Node 22.15 or later. Run this from the project's top, and open http://127.0.0.1:8080.

    stet run --watch

1. The page opens at Coupling Halt. It has rings at spaces 2 and 3, and chimneys at 16, 17 and 18, so you're one ring short.
2. In the sky, click space 1, which is the first dot outside the tunnel. That makes a train of three, which moves three spaces a turn. The bar says "On course! The trains arrive on turn 5."
3. Press **Run**. After five hops the rings land over the chimneys, and you get three stars and "Not a puff wasted".

Press `?` for the help and a list of the keys.

## What's proved, and what's only tested

Stet's prover checks the heart of the game for every input: how the rings hop, when a game is won, that the forecast comes true, that the solver finds the fewest puffs, and that a puzzle's saved game reads back. Each rule below that it covers ends with *(Proved.)*. A proof is about the functions that work out the game, and holds for every call that returns. A space's number would overflow near 2^63, which no puzzle, link or amount of play can approach.

Every other rule is only tested. So is all that joins the proved rules to the page: that a click, a key or a button makes the right move, that the canvases draw what the rules give, and that the page saves and loads when it should.

- Random play through the page is compared with plain models that share no code with the game. Slides on the diagram, nudges and collisions are tested on examples, and links and specials on samples.
- Tests read both canvases back from their pixels. On the open line and on a phone they read just the diagram's rings, and of its numbers they read just the places and how many digits they have.
- The par of all twelve stations is checked against the solver. A player who obeys the hints wins each at par, after any first puff or a sample of first bookings.
- Phones and contrast themes are emulated, and the page has only been tried in Chromium. Stet's pages are still experimental.
- Tests check which notes a hop chooses, but not that they're played, and nobody has listened to them. That a reload stays put after Back has woken an earlier page was only tried by hand.

These two commands run the checks, and the second needs Chromium.

    stet prove
    stet test --scripts

## The rules

### Rings

- The row has no ends. Rings in the tunnel or past the right edge still count and hop, but can't be touched.
- In a hop, every ring moves exactly once, rearmost first, to the nearest space ahead that's empty at that moment. No ring is gained or lost, and no space holds two. *(Proved.)*
- A hop can be run backward, since only one row hops to any given row. *(Proved.)*
- Each ring is in just one *train*, a whole run of neighbors, and the length that colors it is that train's. *(Proved.)*
- Trains come out of a collision whole, but displaced.

### Turns and puffs

- A game begins from its puzzle's start, each later turn begins with the hop of the one before, and nothing is played after the end. That holds even of a game that Undo brings back. *(Proved.)*
- A game is won just when a hop leaves the rings exactly over the chimneys, and never if there are no chimneys. It's lost just when it reaches the last turn without a win. *(Proved.)*
- A turn has at most one puff, which is the one that you chose for it last. It adds a ring if its space is empty on that turn, and otherwise disperses one. Nothing else changes the number of rings. *(Proved.)*
- A puff is accepted just when its space is in reach, and its turn hasn't passed and comes before the one when the game will end. It changes no other turn's. *(Proved.)*
- **Puffs** counts, and the diagram marks, just the puffs that were made. *(Proved.)*
- Click in the sky to puff. Until you press **Hop**, you can slide the puff, move it or take it back. **Run** keeps hopping.
- In the sky, Enter acts on the space that the mouse or the arrow keys are on. If the mouse has left, or is on the tunnel, it acts on this turn's puff, or else on space 1.
- Each click, slide, Clear plan or Start from here is one step to **Undo**, which brings back the very game that you had.

### The diagram and the forecast

- The diagram has a row for each turn, solid for those so far and hollow for the forecast. Click an earlier row, or any turn's number, to go to that turn, or to the game's end if that's sooner.
- Going to any turn and then returning gives the very same game. *(Proved.)*
- The forecast has a row for just those hops that will happen if nothing more is touched. Each is the row that its hop gives, with any puff that's booked for it. *(Proved.)*
- During a game, the bar says "On course!" just when those hops will win. The turn that it gives is the one when they do, which is the forecast's last row and has the gold outline. *(Proved.)*
- Otherwise the bar describes the rings just after the last puff that will be made, and says how many are past the edge. That count is proved when a puff is booked, and only tested when none is.
- **Tracks** outlines where the rings have to be on each turn, to arrive on the last.
- With nothing booked, rings that are left alone arrive after so many hops just when they match the tracks that many rows from the end. *(Proved.)*

### Booking ahead

- On any level, a click on a later row *books* that turn's puff. Another click in the row moves the booking, a click on it removes it, and it can be slid along the row. Your bookings are your *plan*.
- A booking is *idle* while an earlier arrival leaves it no turn. It's then faint, and it wakes if that arrival goes. It can't be slid or nudged, and a press that slides off it leaves it where it was.
- Left alone, a game makes each booking that isn't idle on its turn, and no other new puff. **Booked** counts just those, and each adds or disperses a ring as it was said to. *(Proved.)*
- Any booking can be removed, even an idle one. **Clear plan** removes them all, and leaves the turns so far and this turn's puff as they were. *(Proved.)*
- Going back, by any means but Undo, keeps the later puffs as bookings. Start over, the presets and Shuffle remove them.
- The bar's second line names the puff that you last placed, moved or removed, and a phone's two arrows nudge it. It stays chosen if going back makes it a booking. The choice returns to this turn's puff once the other is gone, passed or idle, after a reload, and at Start from here or its Undo or Redo.

### Levels and stars

- The **Main line** has twelve stations, and **Specials** makes more puzzles without end, each of which can be won. Any special that you've won can be played again.
- Par earns three stars, two puffs more earn two, and any other win earns one.
- Any two wins of a puzzle differ by an even number of puffs, so none is just one over the best. *(Proved.)*
- Par is the fewest puffs that win. But a friend's puzzle that needs over three has the number that they used, which may not be the fewest.
- The solver behind par and hints finds a win with the fewest puffs, from the start of the turn and with nothing booked. If it finds none, every win takes more than three. *(Proved.)*

### Hints

- A hint says when to puff, and a second says where. Once you've made that puff, or one as good, it goes on to the next.
- When the trains are on course, a hint says to touch nothing more. It never says to go back while the game can still be won at par. *(Proved.)*
- With nothing booked, a hint finds a way on whenever three puffs would win, or this turn's and three more. It never picks a second click on this turn's puff, and only gives that up if every win that keeps it takes more puffs. *(Proved of the picking. That its puff leads to a win is only tested.)*
- Off course with bookings, a hint picks a puff that's in reach and after them all. It only gives them up if three more puffs can't win from there, or if it sees a shorter win with all of them cleared. *(Proved of the picking, as above.)*
- A hint doesn't look for wins that keep just some of the bookings. One that gives them up says "Clear the plan.", and then what it would say with none. But if that's "This takes over 3 puffs, which is further than a hint can see.", it says just that.
- "Clear the plan." is always followed by the words for a next step: to puff, to take a puff back, to let the rings run or to go back. *(Proved. What those words say is only tested.)*

### The open line

- The **Open line** is for free play, with no chimneys and fourteen turns.
- **Start from here** makes the present turn into turn 0, with no puff made. All the rings become the start, with this turn's puff in them, wherever they are. Each booking and each row of the forecast moves up as it was, and there's a whole game's turns to play. *(Proved.)*
- Only the open line has that button. It works on any turn, even the last, and stops a Run. Start over then returns to the new start.
- It's disabled just when it would change nothing, which is on turn 0 until you've puffed. *(Proved.)*
- **Make a puzzle** puts chimneys where the rings last landed, and gives a link to send. The link holds the start and the puffs of the turns that were played, so its puzzle can be won.
- A link is the same whatever is booked, and whatever this turn's puff is. *(Proved.)*
- A start with a ring past the edge can't make a puzzle, since no play brings every ring back into sight. That reason is given for just those starts, ahead of any other. *(Proved.)*

### What the browser keeps

- It keeps your best stars, whether sound is on, and a game for each station, special and friend's puzzle, and for the open line. It doesn't keep Undo.
- A win leaves its level with the better of its old stars and the new, and lowers no level's. *(Proved.)*
- A puzzle's unwon game reads back with every turn, puff and booking, even if it ran out of turns. A won game opens afresh. Nothing, however damaged, reads back as a win or as a game of another puzzle. *(Proved.)*
- The open line's game comes back too. Any game that can't be read opens afresh.
- Two puzzles that differ in their name, rings, chimneys, length or turns are never kept under the same key. *(Proved.)*
- A game is saved at each move and at no other time, so of two browser tabs on one level, the later move is kept. Making or changing a booking is a move, and a slide is one once it's let go. If the browser can't save a game, the page says so.
- A reload stays on what was showing. A new browser tab opens the first station that hasn't been won. So does a broken link, which leaves the address at once.
- A friend's link opens that puzzle, and leaves the address when you move on. Specials has a way back to the one that was opened last, which puts its link in the address again.
- A friend's puzzle is on no line, so no tab is selected, and it doesn't show its best stars. Two links to the very same puzzle share a game.

### The screen

- On an upright touch phone from 320 by 568 up, the page doesn't scroll sideways. Every button of the bar, including Clear plan, is in sight and at least 44 pixels each way.
- The bar doesn't cover Next puzzle or Tracks when they take the focus.
- An earned star is solid, and an unearned one is hollow. In a contrast theme, the sky, the diagram and its key keep their usual colors, and the rest takes the theme's.
- After the browser resets its graphics, the sky and the diagram come back by themselves.

## Known limits

- The solver stops at three puffs, since that can take half a second and each further puff takes about a hundred times longer. So on a long puzzle, a hint can't help or judge a plan until three more puffs would win.
- On a long puzzle, a hint may say that it can't see far enough when the game is already lost.
- The open line's last turn doesn't say that rings are past the edge, though Start from here keeps them, and then no puzzle can be made until you Undo or choose a preset or Shuffle.
- One move in a second tab on the open line wipes a start that was built by hand in the first, with no warning.
- Leaving a level empties Undo, so a look at another line makes a slip on the open line final.
- During a Run, a click on the diagram's present row goes back to that turn, and makes no puff, if a hop comes while the button is down.
- A touch scroll that begins on the sky stops a Run, though one that begins on the diagram doesn't.
- A double click on Next puzzle, or on the help's All aboard, can book a puff on the diagram beneath, which Undo takes back.
- A phone on its side is cramped: a wide one has no nudges, and on a narrower one the bar hides the rings until you scroll.

## The code

| In site/src | |
|-|-|
| The rules, with no vars or views | row, game, solver, hints, words, stations, setter, specials, open_line, links, kept |
| Their lemmas | proofs/ |
| The state | play, progress, sound |
| Drawing, and finding what's drawn | paint, columns, pointer, stage, landscape, town, engine, steam, sheet |
| Views | app, scene, diagram, heading, controls, arrival, workshop, help |
| Page tests that span several modules | booking, hinting, starting, phone |
| The page tests' helpers | player (the page's text and buttons), board (the pointer on the canvases), reader (their pixels), plain (the models' rules) |

Every other .tests file is named for the module that it tests. The scripts in test/ check contrast themes and graphics resets on the built page, since a page test's tab can't imitate those. test/lib/chromium.mjs drives the browser for them.

The page uses Stet's look, icons, tabs, menus, dialog, toasts, tooltips, shortcuts and extra/undo. The map of stations is plain buttons and not tabs, since an arrow key on a tab would leave the puzzle, and lose its Undo. extra/zoomable is left out, since it pans on a drag, and here a drag moves the puff.
