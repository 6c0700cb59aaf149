@import "stet/look";

@palette { color: #6a63c9 }

:root {
  --font-heading: "Iowan Old Style", "Palatino Linotype", Palatino, Georgia, serif;
  --gold: #ffc85c;
  --night: #0b0c1f;
  --slate: #14152e;
  --rule: #34345e;
}

html, body { background: var(--night) }

main {
  display: grid;
  grid-template-columns: minmax(0, 1fr);
  gap: 0.75rem;
  max-width: 88rem;
  margin-inline: auto;
  padding: 0.75rem clamp(0.5rem, 2vw, 1.5rem) 0;
}

.masthead {
  display: flex;
  flex-wrap: wrap;
  align-items: center;
  gap: 0.25rem 2rem;

  h1 { margin: 0; font-size: clamp(1.15rem, 4vw, 1.5rem) }
}

.board {
  position: relative;
  overflow: hidden;
  border-radius: 0.75rem;
  background: var(--slate);
  box-shadow: 0 0 0 1px var(--rule);

  canvas { display: block; width: 100% }
}

#scene {
  height: clamp(9.5rem, min(32vh, 24vw), 22rem);
  border-radius: 0.75rem 0.75rem 0 0;
  cursor: pointer;
  outline-offset: -2px;
  touch-action: pan-y pinch-zoom;
  -webkit-tap-highlight-color: transparent;
}

button.primary { background: var(--gold); color: #241a05; font-weight: 650 }

.controls {
  position: sticky;
  bottom: 0;
  display: flex;
  flex-wrap: wrap;
  align-items: center;
  gap: 0.5rem 1rem;
  margin-top: -0.5rem;
  padding-block: 0.5rem 0.75rem;
  background: var(--night);

  .run { min-width: 5.75rem }
  .primary { min-width: clamp(5rem, 14vw, 8.5rem) }
  .run, .primary { min-height: 2.75rem }
}

.buttons { display: flex; align-items: center; gap: 0.375rem; margin-inline-start: auto }

.report {
  display: grid;
  flex: 1 1 18rem;
  align-content: center;
  min-height: 3rem;
  margin: 0;

  strong { font-size: 1.05rem }
  span { color: var(--muted-foreground) }
  &.good strong { color: var(--gold) }
}

#diagram { height: clamp(12rem, min(68vh - 16rem, 45vw), 28rem); cursor: pointer }

.key {
  display: flex;
  flex-wrap: wrap;
  align-items: center;
  gap: 0.375rem 1.25rem;
  min-height: 2.25rem;
  padding: 0.375rem 0.75rem;
  border-top: 1px solid var(--rule);
  color: var(--muted-foreground);
  font-size: 0.8rem;

  span { display: flex; align-items: center; gap: 0.375rem }
  b { min-width: 1.1rem; padding-inline: 0.2rem; border-radius: 1rem; color: var(--night); font-size: 0.7rem; line-height: 1.1rem; text-align: center }
  label { margin-inline-start: auto; color: var(--foreground) }
  .dot { width: 0.8rem; height: 0.8rem; border: 2px solid; border-radius: 50% }
  .solid { background: currentColor }

  @media (width < 48rem) {
    .wide-only { display: none }
  }
}
