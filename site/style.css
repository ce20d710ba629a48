@import "stet/look";

/* A vote is an ember, which is orange while it's wanted and turns to ash. */
@palette { color: #d9480f; gray: warm }

:root {
  --radius: 0.625rem;
  --ember: light-dark(#e8590c, #ff8a3d);
  --ash: light-dark(#e0d9d3, #4a423d);
  --ice: light-dark(#1864ab, #74c0fc);
}

/* A planned request's embers turn to ice. */
.frozen { --ember: var(--ice) }
.status-planned { color: var(--ice); background: color-mix(in srgb, var(--ice) 12%, var(--card)) }

/* What the charts share. */
.present { --series: var(--ember) }
.ever { --series: var(--ash) }
.legend { display: flex; flex-wrap: wrap; gap: 0.25rem 1rem; margin: 0; padding: 0; list-style: none }
.legend li { display: flex; align-items: center; gap: 0.4rem; margin: 0; color: var(--muted-foreground); font-size: 0.8125rem }
.legend span { width: 0.75rem; height: 0.75rem; border-radius: 3px; background: var(--series) }

/* A request's title in a list, with a line of small print. */
.summary { display: grid; gap: 0.15rem; overflow-wrap: anywhere }
.summary a { justify-self: start; color: inherit; font-size: 1rem; font-weight: 600; text-decoration: none }
.summary a:hover { color: var(--primary-text); text-decoration: underline }
.summary small { display: flex; flex-wrap: wrap; gap: 0 0.75rem; color: var(--muted-foreground) }

/* What someone wrote, with their line breaks. */
.written { font-size: 0.9375rem; white-space: pre-line; overflow-wrap: anywhere }

.shell nav .badge { color: var(--primary-foreground); background: var(--primary) }
main.narrow > form { max-width: none }
.account-name { max-width: 10rem; overflow: hidden; text-overflow: ellipsis }

.sign-in { width: 100%; max-width: 24rem; margin-inline: auto }
.sign-in button { width: 100% }
.signed-out { visibility: hidden }
.sign-in-again { width: 26rem; border: 0; background: none; box-shadow: none }
.sign-in-again[open] { display: grid; gap: 1rem }
.sign-in-again > .row { order: -1 }
.sign-in-again::backdrop { background: var(--background) }
fieldset[name=code] { display: contents }

/* This keeps all four of the board's tabs in view on a phone. */
@media (width < 28rem) {
  [role=tab] .badge { min-width: 0; padding-inline: 0; background: none }
}
