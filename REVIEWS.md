# Reviews

## 2027-01-09, at 55066d8

I played the built page in Chromium, with a mouse, keys and an emulated touch screen, and no real phone.

- About 4,300 random moves (puffs, bookings, idle ones, slides, going back, Undo, Redo, Start from here and reloads), on every kind of level, beside a model of my own. The rings, the counts, the forecast's text and "On course!" agreed with it.
- All twelve stations and the first 60 specials. A brute-force search found no win under par, and obeying the hints after two random puffs won each at par.
- Broken and crowded links, two tabs, a page woken by Back, full storage, keys behind a dialog, and 500 rings past the edge. The slowest hint took 0.6 s, and a move with 500 rings under 0.3 s.
- Phones from 320 to 390 wide.

### Bugs

1. **On a touch phone under 386 pixels wide, the buttons don't fit, and Hop is off the screen.**
   - Input: open any level on a phone of 360 by 740. It takes a touch screen, as in `tab = open_blank_tab(); tab.add_touch_screen(); tab.resize(360, 740); tab.visit("/")`.
   - Right: the whole bar is in sight, and the page doesn't scroll sideways. Hop is the game's main button, 360 and 375 are common widths, and the test "the page fits a phone" asks for this at that very size, though with no touch screen.
   - Seen: the page is 386 wide, `overflows_horizontally(css("html"))` is true, and Hop runs from 306 to 386. In Chromium's mobile emulation, the row with Undo, Redo, Start over, Hint, Run and Hop also falls below the first screen, with 2 pixels of it showing. Scrolling down brings it in, with Hop still cut off. At 375 by 667, the row loses 8 pixels at the bottom, and Hop 11 at the right. At 320 by 568, the row is wholly below the screen, and so is half of Clear plan, which README.md says "stays in sight, even on a phone". At 390 by 800 it all fits.

### For the owner to decide

README.md allows each of these, but they could hurt a player.

- **A ring past the edge rules out puzzles for good, and the page gives advice that can't be followed.** Choose Sorting, go to turn 14, and Start from here. Nothing on turn 14 says that four rings are out of sight. Puff, hop and Make a puzzle: it says "Pick a turn when every ring is out of the tunnel, and still in sight.", and there's no such turn. After a reload there's no Undo, so the only way out is to throw the start away.
- **A second tab can wipe a start that was built by hand.** Have two tabs on the open line, and build a start in one. Hop once in the other, and reload the first. The start is gone, with no warning and no Undo, since the later move is kept.
- **On a long puzzle, a hint says to clear a plan that's right.** At `?puzzle=_0.1.1.5.2.9.3.13.4.17.5.21_7`, puff 1 and book space 5 on turn 1, as the setter did. The hint is "Clear the plan. This takes over 3 puffs, which is further than a hint can see." Four more bookings would have won at par.
- **During a Run, a click on the diagram's present row is lost if a hop comes while the button is down.** By the release it's an earlier row, so the game goes back to it, and makes no puff. Choose Empty, puff 3, Run, and click space 20 of row 1 about half a second later.

## 2027-01-09, second review, at 54ffd06

I looked where the first review didn't, in Chromium, driving the built page through its DevTools protocol. Touch screens and display settings were emulated. The code hasn't changed, so what's above still stands, and isn't repeated.

- Display: high contrast, reduced motion, phones on their sides, a tablet, and a reset of the browser's graphics.
- Input: double clicks, held keys, shortcuts after the focus has moved, drags that end off a canvas, two mouse buttons at once, help opened during a slide, and touch scrolls during a Run.
- Storage: blocked altogether, stars cut short, stars won in two tabs or before going Back, and 400 specials won.
- Links with tracking parameters, escapes or a stray last character, and Copy link and Try it.
- 60 random friends' puzzles of up to three puffs, made by a model of my own. After one random puff or booking, obeying the hints won each at par.
- Specials 61 to 999, each of which the game's own search wins at its par.
- Sound. A hop starts a note for each ring, and none when muted. Rendered offline, the notes of 52 rings don't clip. I didn't listen.

I found nothing wrong in the rules. Both bugs are in what's shown, and neither loses a game.

### Bugs

1. **In high contrast, the stars are wrong, and in a light theme the diagram can't be read.**
   - Input: turn on forced colors, as Windows' contrast themes do. In DevTools that's Rendering, "Emulate CSS media feature forced-colors". At Coupling Halt, puff 1, hop, puff 20, hop, puff 21, and hop three times. Then open Muddle Junction.
   - Right: the result shows two stars of three, since three puffs is two over par. A station that hasn't been played shows none earned. The diagram shows its rings and numbers, which the forecast and the hints depend on.
   - Seen: the result shows three identical solid stars, though its label for screen readers says "2 of 3 stars". Stations that were never played show three solid stars too, in both light and dark themes. In the light theme the diagram is drawn on white: its dots and the numbers of all spaces but the chimneys' vanish, and a lone ring, such as the one at 11 in Muddle Junction, can barely be seen.

2. **After the browser resets its graphics, the diagram stays blank.**
   - Input: with a canvas that the GPU draws, puff 1 at Coupling Halt, move the mouse off the board, and have the GPU process restart, as a driver's reset does. I ran Chromium with `--enable-gpu --use-angle=swiftshader --enable-unsafe-swiftshader --ignore-gpu-blocklist --enable-gpu-rasterization`, and sent `Browser.crashGpuProcess`. Both canvases got `contextlost`, and then `contextrestored`.
   - Right: both pictures come back. SPEC.md says that the forecast always shows what will happen.
   - Seen: the sky came back, but eight seconds later the diagram had no rings, rows or numbers, while the bar said "On course!". It was still blank after Hint. The next Hop brought it back.

### For the owner to decide

- **A double click on Next puzzle can book a puff in the next puzzle.** In a window of 1024 by 700, win Coupling Halt and double-click Next puzzle. Little Uncoupling opens with "Booked: add a ring at 1 on turn 4." A double tap does the same on a phone of 390 by 800, after winning `?puzzle=_0.3_1`, and so does a double click on the help's All aboard at 1280 by 800. Undo takes it back.
- **A look at another line makes a slip on the open line final.** Build a start by hand, press Shuffle, go to Specials and come back. Undo is disabled, and the start is gone, with no reload and no warning.
- **On a long puzzle, a hint doesn't say that the game is lost.** At `?puzzle=_0.1.1.5.2.9.3.13.4.17.5.21_7`, puff 52 and hop. The ring is past the edge, so no win is left. The hint is "This takes over 3 puffs, which is further than a hint can see.", and not to go back.
- **A phone on its side is cramped.** At 844 by 390 there are no nudges, though a space on the open line is 13 pixels wide. At 667 by 375 and 740 by 360, the bar takes over a third of the screen, and no ring is in sight until you scroll.
- **A touch scroll that begins on the sky stops a Run,** though it leaves no puff. One that begins on the diagram doesn't stop it.
