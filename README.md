# Trains of Steam Rings

A puzzle on a 2D canvas. Steam rings hop out of a tunnel, and long trains of them outrun short ones and pass right through them. You add or disperse one ring a turn, to land a ring over every chimney at once. The rule is Takahashi and Satsuma's box-ball system.

The page is written in Stet, whose pages are experimental. It has only been tried in Chromium.

    stet run --watch     # serves the page, and needs Node 22.15 or later
    stet test --scripts  # the page tests, and the scripts in test/, need Chromium
    stet prove

## Playing

- Click a space in the sky to add a ring, or a ring to disperse it. That's your *puff*. Until you press **Hop**, you can slide it, move it or take it back. **Run** keeps hopping.
- The diagram has a row for each turn: solid for those so far, and hollow for the forecast. Click an earlier row, or any turn's number, to go to that turn, or to the game's end if that's sooner. **Tracks** outlines where the rings have to be, to arrive on the last turn.
- The **Main line** has twelve puzzles, and **Specials** makes more without end. Any special that you've won can be played again, for more stars. The **Open line** is for free play, and turns a game into a puzzle with a link to send.
- A hint says when to puff, and a second says where. It looks three puffs ahead. Once you've made the puff that it gave, or one as good, it goes on to the next. `?` lists the keys.
- In the sky, Enter acts on the space that the mouse or the arrow keys are on. If the mouse has left, or is on the tunnel, that's this turn's puff, or else space 1.
- On an upright touch phone from 320 by 568 up, the page doesn't scroll sideways, and every button of the bar is in sight and at least 44 pixels each way.
- An earned star is solid, and an unearned one is hollow. In a contrast theme, the sky, the diagram and its key keep their usual colors, and the rest of the page takes the theme's.
- After the browser resets its graphics, the sky and the diagram come back by themselves.

On the open line, and nowhere else, **Start from here** makes the present turn into turn 0.

- The rings stay where they are, with this turn's puff in them, and become the start. That includes any in the tunnel or past the right edge. The earlier rows go, Puffs is 0, and there are fourteen turns to play again.
- Each booking keeps its space and moves up with its row. The nudges go back to this turn's puff.
- It works on any turn, even the last, and stops a Run. It's disabled on turn 0 until you've puffed.
- Start over then returns to the new start, and Make a puzzle begins from it.
- It's one step to Undo, which brings back the very game that you had, with its earlier turns and its bookings.

You can plan ahead, on any puzzle and on the open line.

- A click on a later row *books* that turn's puff. Another click in the row moves it, a click on it removes it, and it can be slid along the row. It adds a ring if its space is empty on that turn, and otherwise disperses one. When play reaches its turn, it becomes that turn's puff.
- Nothing can be booked on the turn when the game will end, or later. A booking that an earlier arrival leaves there is *idle*: it's faint, and is never made or counted. It can be removed, and it wakes if that arrival goes.
- Going back, by any means but Undo, keeps the later puffs as bookings. **Clear plan** removes every booking, and leaves this turn's puff. It's in the bar, so it stays in sight, even on a phone. Start over, the presets and Shuffle remove the bookings too. Each click, slide or clearing is one step to Undo.
- The forecast and "On course!" include the bookings, and the other sentences describe the rings just after the last puff that will be made. **Puffs** counts those made, which the stars go by, and **Booked** those still to be made.
- The line under the sentence names the puff that you chose last, and a phone's two arrows nudge it. Once it's gone or passed, they go back to this turn's.
- Off course, a hint gives the next puff after the last booking, if up to three more would then win and it sees no shorter win. Otherwise it says "Clear the plan.", and then what it would say with none booked. But if that's "This takes over 3 puffs, which is further than a hint can see.", it says just that, and doesn't judge the plan. So on a long puzzle a hint can't tell a right plan from a wrong one, until three more puffs would win.
- Make a puzzle uses only the turns played, and its link gives no booking away.

The browser keeps your best stars, whether sound is on, and a game with its bookings for each station, special and friend's puzzle, and for the open line. It doesn't keep Undo.

- A game that was won, or that can't be read, opens afresh. One that ran out of turns comes back as it was.
- Of two browser tabs on one puzzle, the later move is kept. Making or changing a booking is a move, and a slide is one once it's let go. If the browser can't save a game, the page says so.
- Two links to the very same puzzle share a game. A friend's puzzle doesn't show its best stars.
- A reload stays on what was showing. An address with a friend's link opens that puzzle, and the link leaves the address when you move on. Specials has a way back to the friend's puzzle that was opened last, which puts its link in the address again.
- A new browser tab opens the first station that hasn't been won. So does a broken link, which leaves the address at once.

Where the brief is silent, these were chosen:

- You win when a *hop* leaves a ring over every chimney and none anywhere else, on or before the puzzle's last turn.
- The row has no ends. Rings in the tunnel, or past the right edge, still count and hop, but can't be touched.
- A ring that's past the edge when you start from here stays in the game, so no puzzle can be made from that start. Make a puzzle says so, on any turn and ahead of any other reason. Undo, a preset or Shuffle is the way out.
- Undoing or redoing Start from here sends the nudges back to this turn's puff too.
- A friend's puzzle is on none of the lines, so no tab is selected while it shows.
- An idle booking can't be slid or nudged, since that would book it anew. A press that slides off it leaves it where it was.
- The puff that you chose last is the one that you last placed, moved or removed, in the sky or on the diagram. It stays chosen if going back makes it a booking, but not once it's idle, or after a reload.
- A hint's shorter win is one with the plan cleared. It doesn't look for wins that keep just some of the bookings.
- A link leaves out this turn's puff too, which is no part of the puzzle, and may have been a booking.
- Par earns three stars, two puffs more earn two, and any other win earns one. (A wasted puff takes another to mend, so no win is just one over.) Par is the fewest puffs that win, except that a friend's puzzle which needs over three has the number that they used. That may not be the fewest, and a hint can't help there until three are left. (A search takes up to half a second, and each further puff would make it about a hundred times longer.)

## The rules, and how they're checked

These are **proved**, in site/src/row.stet, game.stet, solver.stet, words.stet, setter.stet, kept.stet, open_line.stet and progress.stet, for every call that returns. (A space's number would overflow near 2^63, which no puzzle, link or amount of play can approach.)

*The rings*

- No space holds two rings.
- In a hop, every ring moves exactly once, to the nearest space ahead that's empty after the rings behind it have landed, and before those ahead have left.
- A hop keeps the number of rings. A puff adds or removes exactly one, and however often you choose again, at most one space differs from how the turn began.
- A hop can be run backward, and only one row hops to any given row.
- A row's trains are whole, and each ring is in just one. The length that colors a ring is its own train's.

*A game*

- It began from its puzzle's start, and each later turn began with the hop of the one before. No puff is out of reach, and nothing is played after the end. This holds of every game that the page can have, including those that Undo brings back.
- It's won just when a hop has left a ring over every chimney and none anywhere else. With no chimneys, it's never won. It's lost just when it reaches the last turn without a win.
- The puffs that are counted and marked are just those that were made.
- Any two wins of a puzzle differ by an even number of puffs.

*Bookings*

- No turn has two puffs. Each puff that's made is the one that was chosen for its turn, and the number of rings changes from one turn to the next by just that puff.
- Choosing a puff changes that turn's and no other's. It's accepted just when the space is in reach, and the turn hasn't passed and comes before the game's end. A booking can always be removed, even an idle one.
- Left alone, a game makes every booking that isn't idle, and no other new puff. Those are the ones that Booked counts, once each.
- A booking that's said to add a ring does add one, and any other disperses one. That leaves out the idle ones, which do neither.
- Going to any turn and then returning gives the very same game, bookings and all.
- Clearing the plan leaves nothing booked, and the turns so far and this turn's puff as they were.
- A link is the same whatever is booked. (It does hold the puffs of the turns that were played.)

*Start from here*

- It gives turn 0, with no puff made, and the rings stay where they are and become the start. Each booking keeps its space and moves up by the turns that were played, and no other appears.
- With no chimneys, as on the open line, every row of the forecast moves up as it was, and there's a whole game's turns to play.
- It always changes the game, except on turn 0 with no puff.
- A puzzle is refused for its start just when that has a ring past the edge, and then for no other reason. Whatever is played from such a start, every turn has a ring past the edge. That the button shows the reason is only tested.

*The forecast*

- It has a row for each hop that will happen if nothing more is touched, and no others, and each is the row that that hop gives, with its booked puff.
- The sentence for a game under way is "On course! The trains arrive on turn N" just when those hops will win it, and N is the turn on which they do. That's the forecast's last row, and the turn that's given for the gold outline.
- While a game is under way and not on course, the sentence says how many rings are past the edge. It counts them just after the last booking. With nothing booked it counts them as they stand now, and that part is only tested.

*What's kept*

- On a station, a special or a friend's puzzle, what's saved of an unwon game reads back as that very game, with every turn, puff and booking. A won game reads back as a new one. Nothing, however damaged, reads back as a won game, or as a game of another puzzle.
- Two puzzles that differ in their name, rings, chimneys, length or turns are never kept under the same key.
- Recording a win leaves that level with the better of its old stars and the new, and lowers no level's.

*Tracks and hints*

- With nothing booked, rings that are left alone arrive after a given number of hops just when they match the row of the tracks that's that many hops from the end.
- The search behind hints and par finds a win with the fewest puffs, from the start of the turn and with nothing booked. If it finds none, every win takes more than three.
- When the trains are on course, a hint says to touch nothing more.
- A hint never says to go back while the game can still be won at par.
- A hint only says "Clear the plan." when it goes on to say what to do instead: which turn to puff on, to take a puff back, to let the rings run, or to go back.

*How a hint picks its puff*

These are proved of the picking alone. That the puff leads to a win, and that the hint's words pass it on, are only tested.

- With nothing booked, a way to go on is picked whenever three puffs would win, or this turn's puff and three more.
- It's never a second click on this turn's puff. That puff is only given up if every win that keeps it takes more puffs.
- A puff that goes on from the bookings is in reach, and comes after them all.
- The bookings are only given up if going on from the last of them can't win in three more puffs, or takes more in all than the win that was found without them.

The proofs stop at those rules. The rest is **only tested**:

- That the canvases draw what the rules give. Page tests read the whole diagram back from its pixels while trains collide: each ring from the tunnel to the last space, its color, the ribbons, the marks of puffs and bookings, the tracks and the arrival's outline. They read the scene's rings too, and the order in which those land. On the open line and on a phone, they read just the diagram's rings. Of the numbers in its margins, they read just where they are and how many digits they have.
- That clicks, slides, keys, Run, Clear plan, Undo and Redo make the right moves. Random play, with bookings, is compared with a plain model that shares no code with the game. Slides on the diagram, and which puff is named and nudged, are tested on examples.
- That the Start from here button follows its rules, stops a Run, resets the nudges, and is one step to Undo, which brings back the very game. Random games on the open line are started again, undone, redone and reloaded beside a plain model.
- How many stars a win earns, and all the other words, including a hint's. A player who just obeys the hints wins every station at par, whatever puff they chose first. So does one who books what they say, from a sample of first bookings.
- That each station's par is the number of puffs that the search finds, which is checked for all twelve.
- That a link opens the puzzle that was made, and that specials and shared puzzles can be won and are given the right par, on samples.
- That the page saves the game at each move and at no other time, saves the stars, and reads both back. After each kind of move, on each kind of level, a second tab has to find the same game and forecast. The open line's game is saved in another form, and that it reads back is only tested.
- Where a tab, a link or a reload leads, and which specials are listed. That a reload stays put after Back has woken an earlier page was only tried by hand.
- That the bar of buttons doesn't cover Next puzzle or Tracks when they take the focus, and that Clear plan can be pressed without scrolling on a phone of 390 by 800, on each kind of level.
- That the bar fits a touch phone, at fourteen widths from 320 to 767, with its longest words, a Run, a result or a toast showing. The phones are emulated.
- That every star can be read by its shape, and that the diagram and its key are the same picture as usual, in a light and a dark contrast theme. test/contrast.mjs emulates those.
- That each canvas is as it was after a reset of the graphics. test/graphics_reset.mjs restarts Chromium's GPU process.
- That trains come out of collisions whole but displaced, on examples.

Tests check which notes are chosen for a hop, but not that they're played, and nobody has listened to them.

## The code

| In site/src | |
|-|-|
| The rules, with no vars or views | row, game, solver, stations, setter, specials, open_line, kept, words |
| Their lemmas | proofs/ |
| The state | play, progress, sound |
| Drawing | paint, columns, stage, landscape, town, engine, steam, sheet |
| Views | app, scene, diagram, heading, controls, arrival, workshop, help |
| The page tests' helpers | player (steps), reader (pixels), plain (the model's rules) |

The scripts in test/ look at the built page, for what a page test's tab can't imitate. test/lib/chromium.mjs drives the browser for them.

It uses Stet's look, icons, tabs, menus, dialog, toasts, tooltips, shortcuts and extra/undo. The map of stations is plain buttons and not tabs, since an arrow key on a tab would leave the puzzle, and lose its Undo. extra/zoomable is left out, since it pans on a drag, and here a drag moves the puff.
