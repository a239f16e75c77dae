.figures { display: flex; gap: 1.5rem; margin: 0; text-align: center; }
.figures div { display: flex; flex-direction: column-reverse; min-width: 2.25rem; }
dt, small, p { color: var(--muted-foreground); }
dt { font-size: 0.8125rem; white-space: nowrap; }
dd { margin: 0; font: 1.625rem / 1.2 var(--font-heading); font-variant-numeric: lining-nums tabular-nums; }

.feats {
  display: grid;
  grid-template-columns: repeat(auto-fit, minmax(13rem, 1fr));
  gap: 1rem 1.25rem;
  margin: 0.5rem 0 0;
  padding: 0;
  list-style: none;
}

li { margin: 0; padding-top: 0.75rem; border-top: 2px solid #20353b; }
h2 { display: flex; gap: 0.5rem; align-items: center; margin-bottom: 0.25rem; font-size: 1.125rem; font-weight: 500; }
small { margin-inline-start: auto; font: 0.8125rem var(--font-sans); white-space: nowrap; }
.done { border-color: var(--old-brass); }
.done h2 { color: var(--brass); }

@media (width < 40rem) {
  .figures { flex-grow: 1; gap: 0.5rem; justify-content: space-between; }
}
