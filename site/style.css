@import "stet/look";

@palette { color: #6a63c9 }

:root {
  --font-heading: "Iowan Old Style", "Palatino Linotype", Palatino, Georgia, serif;
  --gold: #ffc85c;
  --orange: #ff9440;
  --night: #0b0c1f;
  --slate: #14152e;
  --rule: #34345e;
}

html, body { background: var(--night) }

main, [role="tabpanel"] {
  display: grid;
  grid-template-columns: minmax(0, 1fr);
  gap: 0.625rem;
  margin: 0;
  padding: 0;
}

main {
  max-width: 88rem;
  margin-inline: auto;
  padding: 0.75rem clamp(0.5rem, 2vw, 1.5rem) 0;
  background: none;
  --popover: #1d1c42;
  --card: #1d1c42;
  --secondary: #2a2a55;
  --muted: #2a2a55;
  --accent: #34346a;
  --border: var(--rule);
  --muted-foreground: #aeadd0;
}

.masthead {
  display: flex;
  flex-wrap: wrap;
  align-items: center;
  gap: 0.25rem 2rem;

  h1 { margin: 0; font-size: clamp(1.15rem, 4vw, 1.5rem) }
}

.board {
  position: relative;
  overflow: hidden;
  border-radius: 0.75rem;
  background: var(--slate);
  box-shadow: 0 0 0 1px var(--rule);

  canvas { display: block; width: 100% }
}

#scene {
  height: clamp(9.5rem, min(32vh, 24vw), 22rem);
  border-radius: 0.75rem 0.75rem 0 0;
  cursor: pointer;
  outline-offset: -2px;
  touch-action: pan-y pinch-zoom;
  -webkit-tap-highlight-color: transparent;
}

button.primary { background: var(--gold); color: #241a05; font-weight: 650 }

.buttons { display: flex; align-items: center; gap: 0.375rem; margin-inline-start: auto }

/* The bar sticks to the bottom of the window, so a toast, and whatever takes the focus, have to
   stay above it. These are the heights that are allowed for it. It's tallest on a phone, and the
   focus keeps clear of that at every width. */
:root {
  --bar-height: 5rem;
  --tallest-bar: 9.5rem;
  --focus-clearance: calc(var(--tallest-bar) + 0.5rem);
}

.toasts { --toasts-inset: auto 1rem var(--bar-height) auto }
html { scroll-padding-bottom: var(--focus-clearance) }

.controls {
  position: sticky;
  bottom: 0;
  display: flex;
  flex-wrap: wrap;
  align-items: center;
  gap: 0.5rem 1rem;
  margin-top: -0.5rem;
  padding-block: 0.5rem 0.75rem;
  background: var(--night);

  .run { min-width: 5.75rem }
  .primary { min-width: clamp(5rem, 14vw, 8.5rem) }
  .run, .primary { min-height: 2.75rem }

  /* The bar's own buttons are always in sight, so they need no clearance. */
  button { scroll-margin-block: var(--focus-clearance) calc(-1 * var(--focus-clearance)) }
}

.report {
  display: grid;
  flex: 1 1 13rem;
  align-content: center;
  min-height: 3rem;
  margin: 0;

  strong { font-size: 1.05rem }
  span { color: var(--muted-foreground) }
  .advice { color: #5ee2d0 }
  &.good strong { color: var(--gold) }
}

/* A phone's row of buttons is full, so Clear plan goes over the nudges, and into the bar's padding. */
.plan-tools {
  display: grid;
  justify-items: center;
  margin-block: -0.5rem;

  @media (pointer: coarse) {
    button { min-height: 2.75rem }
  }
}

.nudges { display: none }

/* The bar on a phone, from the widest screen down. */
@media (width < 48rem) {
  :root { --bar-height: var(--tallest-bar) }
  .nudges { display: flex }
  .plan-tools { align-self: end }
  .report { flex-basis: 12rem; min-height: 4rem; font-size: 0.85rem; line-height: 1.25 }
  .report strong { font-size: 0.92rem }

  /* The icons stay a finger wide, so Run and Hop share what's left of the row. */
  @media (width < 25.5rem) {
    .controls .buttons { width: 100%; gap: 0 }
    .controls :is(.run, .primary) { flex: 1; min-width: 0; margin-inline-start: 0.25rem; padding-inline: 0 }
  }

  @media (width < 22.5rem) {
    .run svg { display: none }
  }
}

#diagram {
  height: clamp(12rem, min(68vh - 16rem, 45vw), 28rem);
  cursor: pointer;
  touch-action: pan-y pinch-zoom;
}

.key {
  display: flex;
  flex-wrap: wrap;
  align-items: center;
  gap: 0.375rem 1.25rem;
  min-height: 2.25rem;
  padding: 0.375rem 0.75rem;
  border-top: 1px solid var(--rule);
  color: var(--muted-foreground);
  font-size: 0.8rem;

  span { display: flex; align-items: center; gap: 0.375rem }
  b { min-width: 1.1rem; padding-inline: 0.2rem; border-radius: 1rem; color: var(--night); font-size: 0.7rem; line-height: 1.1rem; text-align: center }
  label { margin-inline-start: auto; color: var(--foreground) }
  .dot { width: 0.8rem; height: 0.8rem; border: 2px solid; border-radius: 50% }
  .solid { background: currentColor }
  .booked { display: grid; place-content: center; width: 0.95rem; height: 0.95rem; border: 2px solid; color: var(--orange); font-style: normal; font-weight: 700 }
  .idle { opacity: 0.4 }
}

.heading {
  display: flex;
  flex-wrap: wrap;
  align-items: center;
  gap: 0.5rem 2rem;
  min-height: 4.5rem;

  hgroup { flex: 1 1 22rem }
  hgroup h2 { margin: 0; font-family: var(--font-heading); color: var(--gold); font-size: 1.25rem }
  hgroup p { margin: 0; color: #c9c8e4; line-height: 1.35 }
  dl { display: flex; gap: 1.25rem; margin: 0 }
  dl div { display: block }
  dt { color: var(--muted-foreground); font-size: 0.75rem }
  dd { margin: 0; font-size: 1.1rem; font-weight: 600; font-variant-numeric: tabular-nums }
}

.line-map {
  display: flex;
  flex: 0 1 28rem;
  flex-wrap: nowrap;
  gap: 0;
  background: linear-gradient(var(--rule) 0 0) 50% 0.75rem / 92% 3px no-repeat;

  button { display: grid; flex: 1; gap: 0.2rem; justify-items: center; min-width: 0; padding: 0; background: none; font-size: 0.55rem }

  b {
    display: grid;
    place-content: center;
    width: min(1.65rem, 100%);
    aspect-ratio: 1;
    border: 2px solid var(--rule);
    border-radius: 50%;
    background: var(--slate);
    font-size: 0.72rem;
  }

  .won b, button:hover b { border-color: var(--gold) }
  [aria-current="step"] b { border-color: var(--gold); background: var(--gold); color: var(--night) }
}

.specials-map { display: flex; flex-wrap: wrap; align-items: center; gap: 0.25rem 0.5rem }

.stars {
  color: var(--muted-foreground);
  white-space: nowrap;

  i { font-style: normal }
  .earned { color: var(--gold) }
}

.arrival {
  position: absolute;
  bottom: 3.5rem;
  left: min(3rem, 8vw);
  display: grid;
  gap: 0.25rem;
  justify-items: center;
  padding: 0.75rem 1.75rem 1.25rem;
  border: 1px solid var(--gold);
  border-radius: 0.75rem;
  background: #1d1c42;
  box-shadow: 0 0.5rem 2.5rem #000a;

  h3, p { margin: 0 }
  h3 { font-size: 1.35rem }
  button { margin-top: 0.5rem }
  .stars { font-size: 2rem; line-height: 1.2 }

  @media (prefers-reduced-motion: no-preference) { animation: rise 0.4s ease-out }
}

@keyframes rise {
  from { opacity: 0; translate: 0 1rem }
}

.workshop { display: flex; flex-wrap: wrap; gap: 0.125rem }
.workshop .buttons { margin: 0 }

.help {
  width: min(50rem, 100vw - 2rem);
  max-width: none;

  h2 { outline: none }
  p { margin-block: 0 0.75rem }
  b { color: var(--gold) }
  dl { margin-block: 0 1rem }
}

@media (forced-colors: active) {
  /* The diagram is painted for the board's dark ground, and its key has to match it. */
  .board { forced-color-adjust: none }
  .arrival { forced-color-adjust: auto }

  /* The look leaves what's chosen in the page's own colors, which may not show on the theme's. */
  .stars, .stars .earned { color: inherit }
  .line-map [aria-current="step"] { background: Highlight }
}
