@import "stet/look";

/* Oxblood and warm paper, like a clothbound anthology. */
@palette { color: #8a2c3b; gray: warm }

:root {
  --font-heading: "Iowan Old Style", "Palatino Linotype", Palatino, Charter, Georgia, serif;
  --font-size: 15px;
  --background: light-dark(#fbf8f3, #171413);
}

h1, h2, h3 { font-family: var(--font-heading); overflow-wrap: anywhere }
h1 { font-size: clamp(1.7rem, 4vw, 2.3rem) }
h2 { font-size: 1.4rem }
h3 { font-size: 1.1rem }
.flow section:not(.card) { border-top: 1px solid var(--border) }
.alert { max-width: none }
dialog p { overflow-wrap: anywhere }
main.flow:not(.narrow) { max-width: 68rem }
main.narrow { max-width: 40rem }
main.narrow > form { max-width: none }

.brand { font-family: var(--font-heading) }
.account { text-decoration: none }
.lead { max-width: 44rem; font-size: 1.05rem; color: var(--muted-foreground); white-space: pre-line; overflow-wrap: anywhere }
.masthead { display: grid; gap: 0.6rem; justify-items: start }
.masthead > * { margin: 0 }
.problem { max-width: 34rem; margin: 3rem auto }

.eyebrow {
  display: flex;
  align-items: center;
  gap: 0.5rem;
  color: var(--primary-text);
  font-family: var(--font-sans);
  font-size: 0.78rem;
  font-weight: 600;
  letter-spacing: 0.09em;
  text-transform: uppercase;
}

.terms { display: flex; flex-wrap: wrap; gap: 0.25rem 1.25rem; padding: 0; list-style: none }
.terms li { display: flex; align-items: center; gap: 0.4rem; margin: 0; color: var(--muted-foreground); font-size: 0.85rem }

.story { min-width: 0; overflow-wrap: anywhere }
:where(.story) cite { font: 600 1.08em var(--font-heading) }
:where(.story .author) { color: var(--muted-foreground); font-size: 0.88em }
.ruling { margin: 0.2rem 0 0; color: var(--muted-foreground); font-size: 0.88em; font-weight: normal; overflow-wrap: anywhere }

.points { white-space: nowrap; font-variant-numeric: tabular-nums }
.fraction sup, .fraction sub { position: static; font-size: 0.75em; line-height: 0 }
.fraction sup { vertical-align: 0.4em }
.fraction sub { vertical-align: baseline }

.choice { height: auto; white-space: normal; text-align: start }
.choice[aria-pressed=true] { box-shadow: 0 0 0 2px var(--primary-text) }
.spellings { display: flex; flex-wrap: wrap; gap: 0.3rem }

.spelling {
  display: inline-flex;
  align-items: center;
  gap: 0.3rem;
  padding: 0.1rem 0.55rem;
  border-radius: 0.8rem;
  border: 1px solid var(--border);
  background: var(--card);
  font-size: 0.85rem;
  overflow-wrap: anywhere;
}

.sections { display: flex; gap: 1.4rem; overflow-x: auto; box-shadow: inset 0 -1px var(--border) }
.sections + * { margin-top: 1.5rem }
.sections a { padding-block: 0.6rem; color: var(--muted-foreground); font-weight: 500; text-decoration: none; white-space: nowrap }
.sections a:hover { color: var(--foreground) }
.sections a[aria-current] { color: var(--primary-text); box-shadow: inset 0 -2px var(--primary-text) }

.welcome {
  display: grid;
  grid-template-columns: repeat(auto-fit, minmax(min(100%, 21rem), 1fr));
  place-content: center;
  align-items: center;
  gap: 2.5rem;
  max-width: 62rem;
  min-height: 100dvh;
  margin-inline: auto;
  padding: 1.5rem;
}

.welcome h1 { font-size: clamp(2rem, 5vw, 3rem); line-height: 1.1 }

.sign-in { width: 100%; max-width: 24rem; margin-inline: auto }
.signed-out { visibility: hidden }
.sign-in-again { width: 26rem; border: 0; background: none; box-shadow: none }
.sign-in-again[open] { display: grid; gap: 1rem }
.sign-in-again > .row { order: -1 }
.sign-in-again::backdrop { background: var(--background) }
