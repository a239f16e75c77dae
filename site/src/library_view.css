.track-list { flex: 1 1 20rem; min-width: 0; outline: none; }
.saved { max-width: 100%; }
.saved button { flex: 1 1 auto; height: auto; min-width: 0; white-space: normal; overflow-wrap: anywhere; }
.saved .delete { flex: none; padding-inline: 0.5rem; }
.damaged { flex-basis: 100%; font-size: 0.8125rem; overflow-wrap: anywhere; }
form p:empty { display: none; }

@media (width < 40rem) and (orientation: portrait) {
  .track-list > * { flex-grow: 1; }
  .track-buttons { order: -1; }
}
