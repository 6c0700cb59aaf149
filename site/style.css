@import "stet/look";

@palette { color: #6a63c9 }

:root {
  --font-heading: "Iowan Old Style", "Palatino Linotype", Palatino, Georgia, serif;
  --gold: #ffc85c;
  --night: #0b0c1f;
  --slate: #14152e;
  --rule: #34345e;
}

html, body { background: var(--night) }

main {
  display: grid;
  grid-template-columns: minmax(0, 1fr);
  gap: 0.75rem;
  max-width: 88rem;
  margin-inline: auto;
  padding: 0.75rem clamp(0.5rem, 2vw, 1.5rem) 0;
}

.masthead {
  display: flex;
  flex-wrap: wrap;
  align-items: center;
  gap: 0.25rem 2rem;

  h1 { margin: 0; font-size: clamp(1.15rem, 4vw, 1.5rem) }
}

.board {
  position: relative;
  overflow: hidden;
  border-radius: 0.75rem;
  background: var(--slate);
  box-shadow: 0 0 0 1px var(--rule);

  canvas { display: block; width: 100% }
}

#scene { height: clamp(9.5rem, min(33vh, 24vw), 22rem) }
