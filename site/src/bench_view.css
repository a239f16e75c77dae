.ring { fill: #ffe27a33; stroke: #ffe27a; stroke-width: 3; }
.ring:focus { outline: none; }
.ring:focus-visible { fill: #ffe27a88; stroke: #fff; }
.loop-number { fill: #8fc9c2; font: italic 28px var(--font-heading); text-anchor: middle; dominant-baseline: central; }

.loop { display: flex; align-items: center; padding-inline-start: 0.75rem; border: 1px solid #20353b; border-radius: var(--radius); }
.loop span { margin-inline-end: 0.25rem; color: var(--muted-foreground); white-space: nowrap; }
.loop button { padding-inline: 0.5rem; }

.keys { flex-basis: 100%; color: var(--muted-foreground); font-size: 0.8125rem; }
.keys kbd { margin-inline: 1px; }

.refusal { position: absolute; inset: auto 0.5rem 0.5rem; display: flex; justify-content: center; pointer-events: none; }
.refusal p { padding: 0.25rem 0.75rem; border: 1px solid var(--old-brass); border-radius: var(--radius); background: #081216; color: var(--brass); }

.help {
  display: grid;
  grid-template-columns: repeat(auto-fit, minmax(13rem, 1fr));
  gap: 1rem 1.25rem;
  margin: 0.5rem 0 0;
  padding: 0;
  list-style: none;
}

.help li { margin: 0; padding-top: 0.75rem; border-top: 2px solid #20353b; }
.help h2 { margin-bottom: 0.25rem; font-size: 1.125rem; font-weight: 500; }
.help p { color: var(--muted-foreground); }

@media (width < 40rem) and (pointer: coarse) {
  .keys { display: none; }
}

@media (width < 40rem) and (orientation: portrait) {
  .ring { r: 32px; stroke-width: 7; }
  .refusal { inset: 0.25rem 0.25rem auto 2rem; font-size: 0.8125rem; }
  .loop { flex-grow: 1; }
}
