@import "stet/look";

/* A vote is an ember, which is orange while it's wanted and turns to ash. */
@palette { color: #d9480f; gray: warm }

:root {
  --radius: 0.625rem;
  --ember: light-dark(#e8590c, #ff8a3d);
  --ash: light-dark(#e0d9d3, #4a423d);
}

.account-name { max-width: 10rem; overflow: hidden; text-overflow: ellipsis }

.sign-in { width: 100%; max-width: 24rem; margin-inline: auto }
.signed-out { visibility: hidden }
.sign-in-again { width: 26rem; border: 0; background: none; box-shadow: none }
.sign-in-again[open] { display: grid; gap: 1rem }
.sign-in-again > .row { order: -1 }
.sign-in-again::backdrop { background: var(--background) }
fieldset[name=code] { display: contents }
