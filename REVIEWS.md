# Reviews

## 2027-01-09, at 55066d8

I played the built page in Chromium, with a mouse, keys and an emulated touch screen, and no real phone.

- About 4,300 random moves (puffs, bookings, idle ones, slides, going back, Undo, Redo, Start from here and reloads), on every kind of level, beside a model of my own. The rings, the counts, the forecast's text and "On course!" agreed with it.
- All twelve stations and the first 60 specials. A brute-force search found no win under par, and obeying the hints after two random puffs won each at par.
- Broken and crowded links, two tabs, a page woken by Back, full storage, keys behind a dialog, and 500 rings past the edge. The slowest hint took 0.6 s, and a move with 500 rings under 0.3 s.
- Phones from 320 to 390 wide.

### Bugs

1. **On a touch phone under 386 pixels wide, the buttons don't fit, and Hop is off the screen.**
   - Input: open any level on a phone of 360 by 740. It takes a touch screen, as in `tab = open_blank_tab(); tab.add_touch_screen(); tab.resize(360, 740); tab.visit("/")`.
   - Right: the whole bar is in sight, and the page doesn't scroll sideways. Hop is the game's main button, 360 and 375 are common widths, and the test "the page fits a phone" asks for this at that very size, though with no touch screen.
   - Seen: the page is 386 wide, `overflows_horizontally(css("html"))` is true, and Hop runs from 306 to 386. In Chromium's mobile emulation, the row with Undo, Redo, Start over, Hint, Run and Hop also falls below the first screen, with 2 pixels of it showing. Scrolling down brings it in, with Hop still cut off. At 375 by 667, the row loses 8 pixels at the bottom, and Hop 11 at the right. At 320 by 568, the row is wholly below the screen, and so is half of Clear plan, which README.md says "stays in sight, even on a phone". At 390 by 800 it all fits.

### For the owner to decide

README.md allows each of these, but they could hurt a player.

- **A ring past the edge rules out puzzles for good, and the page gives advice that can't be followed.** Choose Sorting, go to turn 14, and Start from here. Nothing on turn 14 says that four rings are out of sight. Puff, hop and Make a puzzle: it says "Pick a turn when every ring is out of the tunnel, and still in sight.", and there's no such turn. After a reload there's no Undo, so the only way out is to throw the start away.
- **A second tab can wipe a start that was built by hand.** Have two tabs on the open line, and build a start in one. Hop once in the other, and reload the first. The start is gone, with no warning and no Undo, since the later move is kept.
- **On a long puzzle, a hint says to clear a plan that's right.** At `?puzzle=_0.1.1.5.2.9.3.13.4.17.5.21_7`, puff 1 and book space 5 on turn 1, as the setter did. The hint is "Clear the plan. This takes over 3 puffs, which is further than a hint can see." Four more bookings would have won at par.
- **During a Run, a click on the diagram's present row is lost if a hop comes while the button is down.** By the release it's an earlier row, so the game goes back to it, and makes no puff. Choose Empty, puff 3, Run, and click space 20 of row 1 about half a second later.
