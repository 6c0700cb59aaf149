# Trains of Steam Rings

A puzzle on a 2D canvas. Steam rings hop out of a tunnel, and long trains of them outrun short ones and pass right through them. You add or disperse one ring a turn, to land a ring over every chimney at once. The rule is Takahashi and Satsuma's box-ball system.

The page is written in Stet, whose pages are experimental. It has only been tried in Chromium.

    stet run --watch    # serves the page, and needs Node 22.15 or later
    stet test           # the page tests need Chromium
    stet prove

## Playing

- Click a space in the sky to add a ring, or a ring to disperse it. That's your *puff*. Until you press **Hop**, you can slide it, move it or take it back. **Run** keeps hopping.
- The diagram has a row for each turn: solid for those so far, and hollow for the forecast. Click a row to go to that turn. **Tracks** outlines where the rings have to be, to arrive on the last turn.
- The **Main line** has twelve puzzles, and **Specials** makes more without end. The **Open line** is for free play, and turns a game into a puzzle with a link to send.
- A hint says when to puff, and a second says where. It looks three puffs ahead. `?` lists the keys.

The browser keeps your stars and whether sound is on, but not a game in progress.

Where the brief is silent, these were chosen:

- You win when a *hop* leaves a ring over every chimney and none anywhere else, on or before the puzzle's last turn.
- The row has no ends. Rings in the tunnel, or past the right edge, still count and hop, but can't be touched.
- Par earns three stars, one puff more earns two, and any other win earns one. Par is the fewest puffs that win, except that a friend's puzzle which needs over three has the number that they used.

## The rules, and how they're checked

These are **proved**, in site/src/row.stet and game.stet, for every call that returns. (A space's number would overflow near 2^63, which no puzzle or link can approach.)

- No space holds two rings.
- In a hop, every ring moves exactly once, to the nearest space ahead that's empty after the rings behind it have landed, and before those ahead have left.
- A hop keeps the number of rings. A puff adds or removes exactly one, and however often you choose again, at most one space differs from how the turn began.
- The forecast has a row for each hop that will happen if nothing more is touched, and no others, and each is the row that that hop gives.

The rest is **only tested**:

- That the canvases draw those rows, and that clicks, slides, keys, Run and Undo make the right moves. Page tests read back the pixels and the words.
- When a game is won, and its stars.
- That trains come out of collisions whole but displaced, and that a hop can be run backward, which Tracks and hints rely on.
- That each station can be won at par and in no fewer puffs. That goes by the planner, which is compared on small boards with trying every way to play.
- That specials and shared puzzles can be won, on generated samples.

Tests check which notes a hop plays, but nobody has listened to them.

## The code

| In site/src | |
|-|-|
| The rules, with no vars or views | row, game, planner, stations, setter, specials, open_line, words |
| The state | play, progress, sound |
| Drawing | paint, columns, stage, landscape, town, engine, steam, sheet |
| Views | app, scene, diagram, heading, controls, arrival, workshop, help |

It uses Stet's look, icons, tabs, dialog, toasts, tooltips, shortcuts and extra/undo. The map of stations is plain buttons and not tabs, since an arrow key on a tab would leave the game in progress. extra/zoomable is left out, since it pans on a drag, and here a drag moves the puff.
