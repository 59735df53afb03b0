@import "stet/look";
@import "./styles/map.css";
@import "./styles/marks.css";
@import "./styles/romer.css";
@import "./styles/radio.css";
@import "./styles/notes.css";
@import "./styles/lesson.css";

@palette { color: #ff7a1a; gray: cool }

:root {
  --night: #0f1820;
  --panel: #19252f;
  --line: #2d3e4b;
  --quiet: #a3b4c1;
  --flare: #ff8a3d;
  --found: #5fd694;
  --missed: #ff7d7d;
  --background: var(--night);
  --border: var(--line);
  --font-figures: ui-monospace, "SF Mono", Menlo, Consolas, "Liberation Mono", monospace;
  --font-size: 15px;
}

.drill :is(p, h1, h2, h3) { margin: 0 }

/* The map is as large as the window's height allows, and stays put while the rest scrolls. */
.drill {
  display: grid;
  grid-template-areas: "map header" "map radio" "map notes";
  grid-template-rows: auto auto 1fr;
  grid-template-columns: minmax(0, calc(100dvh - 4.5rem)) minmax(24rem, 29rem);
  justify-content: center;
  align-items: start;
  gap: 0.9rem 1.5rem;
  padding: 1rem;
  min-height: 100dvh;
}

.drill > header { grid-area: header; display: grid; gap: 0.4rem }
.drill > .radio { grid-area: radio }
.drill > .map { grid-area: map; position: sticky; top: 1rem }
.drill > .notes { grid-area: notes; display: grid; gap: 1.25rem; padding-top: 0.25rem }

h1 { display: flex; align-items: center; gap: 0.3em; font-size: 1.3rem; white-space: nowrap }
h1 :is(span, svg) { color: var(--flare) }
button.primary { background: var(--flare); color: #1d0d00; font-weight: 700 }
button.primary:hover { background: #ffa162 }

.is-found { --tone: var(--found) }
.is-missed { --tone: var(--missed) }
.is-unanswered { --tone: #b9a8ff }

.progress { display: flex; align-items: center; gap: 0.75rem; color: var(--quiet); white-space: nowrap }
.progress ol { display: flex; flex: 1; gap: 4px; margin: 0; padding: 0; list-style: none }
.progress li { flex: 1; height: 6px; margin: 0; border-radius: 3px; background: var(--tone, var(--line)) }
.progress .is-open { --tone: #fff }

/* The clock runs from the start of a call, so the call and the map always share the window. */
@media (max-width: 64rem) {
  .drill {
    grid-template-columns: minmax(0, calc(100dvh - 3.5rem)) minmax(19rem, 1fr);
    gap: 0.6rem;
    padding: 0.5rem;
  }

  .drill > .map { top: 0.5rem }
  h1 { font-size: min(1.1rem, 5.5vw) }
}

/* The map goes under the call where that leaves it larger, and takes the height that's left. */
@media (max-width: 35rem), (max-width: 64rem) and (min-height: 32rem) and (max-aspect-ratio: 6 / 5) {
  .drill {
    --call-height: 16.5rem;

    grid-template-areas: "header" "radio" "map" "notes";
    grid-template-columns: minmax(0, 40rem);
    padding-bottom: 2rem;
  }

  .drill > .map {
    position: static;
    justify-self: center;
    width: min(100%, max(100svh - var(--call-height), 15rem));
  }

  /* A call with tenths to judge has the romer's button under its map, and that has to be in sight too. */
  .drill.has-tenths > .map { width: min(100%, max(100svh - var(--call-height) - 2.1rem, 13rem)) }
}

/* On the narrowest phones, the call's sentences run on to more lines. */
@media (max-width: 22rem) {
  .drill { --call-height: 19.5rem }
}
