@import "stet/look";

@palette { color: #e0ab45; gray: cool }

:root {
  --brass: #ecc673;
  --old-brass: #a87f36;
  --font-heading: "Iowan Old Style", "Palatino Linotype", Palatino, Georgia, serif;
}

html, body, main { background: #081216; }

/* The page narrows in a short window, so that the sculpture and its buttons show together. */
main {
  display: grid;
  gap: 0.75rem;
  width: min(100%, max(58rem, (100dvh - 10.5rem) * 1440 / 730));
  margin-inline: auto;
  padding: 0.75rem 1rem 3rem;
}

header {
  display: flex;
  flex-wrap: wrap;
  gap: 0.5rem 2rem;
  align-items: end;
  justify-content: space-between;
}

h1 { color: var(--brass); font-size: 1.75rem; font-weight: 500; }

.frame {
  position: relative;
  overflow: hidden;
  border: 2px solid #5a4320;
  border-radius: 14px;
  box-shadow: 0 16px 48px #000a;
}

#stage { display: block; width: 100%; touch-action: none; user-select: none; }
#stage.can-take { cursor: grab; }
#stage.holding { cursor: grabbing; }

.controls { display: flex; flex-wrap: wrap; gap: 0.5rem 1rem; justify-content: space-between; }
.controls .row { --gap: 0.375rem; }
.tracks { display: flex; flex-basis: 100%; flex-wrap: wrap; gap: 0.5rem 1rem; align-items: start; justify-content: space-between; }

.controls > .row > [aria-pressed="true"] { color: var(--brass); }

/* In the usual corner, a toast would cover the buttons. */
.toasts { --toasts-inset: 0.5rem 0 auto 0; margin-inline: auto; }

.turn-hint { display: none; font-size: 0.8125rem; text-align: center; }
#stage .two-lines { display: none; }

@media (width < 40rem) and (orientation: portrait) {
  .turn-hint { display: block; }
  #stage text { font-size: 34px; }

  /* At that size, the dashed line's caption fits between the posts only on two lines. */
  #stage .one-line { display: none; }
  #stage .two-lines { display: inline; }

  main { padding-inline: 0.5rem; }
  h1 { font-size: 1.5rem; }
  .frame { margin-inline: -0.5rem; border-inline: 0; border-radius: 0; }
  .controls > *, .tracks > *, .controls button:not(.toast *) { flex-grow: 1; }
}

/* On a phone that's held sideways, the sculpture comes first. */
@media (height < 32rem) {
  main { gap: 0.375rem; padding-top: 0.25rem; }
  .frame { order: -2; justify-self: center; width: min(100%, (100dvh - 3.5rem) * 1440 / 730); }
  .controls { order: -1; }
}
