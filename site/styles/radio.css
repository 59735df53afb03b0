/* The card that asks a question, and then gives its outcome. */
.radio {
  display: grid;
  gap: 0.6rem;
  max-width: none;
  padding: 1rem 1.1rem;
  border: 1px solid var(--tone, var(--line));
  border-radius: 10px;
  background: var(--panel);
}

.message { display: flex; gap: 0.55rem; min-height: 3em; line-height: 1.5 }
.message svg { flex: none; margin-top: 0.2em; color: var(--tone, var(--flare)) }
.message strong { color: var(--tone, var(--flare)) }

/* The button goes underneath if it would leave too little room for what's beside it. */
.answer { --figure-size: 2.1rem; display: flex; flex-wrap: wrap; align-items: center; gap: 0.4rem 0.75rem }
.answer > :first-child { flex: 1 }
.answer h2 { color: var(--tone, inherit); font-size: 2rem; line-height: 1.1; white-space: nowrap }
.answer h2:focus { outline: none }
.answer #outcome { white-space: normal }
.answer button, .answer input { height: 3rem }
.answer button { flex: none; min-width: 8.5rem }
.answer .figures { font: 700 var(--figure-size) / 1.1 var(--font-figures) }

/* The field never scrolls. Its type is sized for nine characters of 0.62em, or for all that's been
   typed if that's more, with 1rem for the edges and the caret. */
.answer .field { min-width: 8.75rem; container-type: inline-size }

.answer .field .figures {
  width: 100%;
  padding-inline: 0.35rem;
  font-size: min(var(--figure-size), (100cqw - 1rem) / max(var(--typed), 9) / 0.62);
}

/* Going underneath would push a call's map out of sight, so this first narrows to two lines. */
.answer button.send { flex: 1000; min-width: 4.75rem; max-width: 8.5rem; padding: 0 0.25rem; line-height: 1.15; white-space: normal }

.hint { color: var(--quiet) }
.say-again { color: #ffd166 }

@media (max-width: 64rem) {
  .radio { gap: 0.4rem; padding: 0.75rem }
  .answer { --figure-size: 1.6rem }
  .answer h2 { font-size: 1.6rem }
  .answer button { min-width: 7.5rem }
  .answer button.send { max-width: 8rem }
}

.daylight { display: flex; align-items: center; gap: 0.6rem; color: var(--quiet); font-variant-numeric: tabular-nums }
.daylight span { min-width: 7.2rem; text-align: end }
.daylight div { flex: 1; height: 6px; border-radius: 3px; background: var(--line) }
.daylight i { display: block; height: 100%; border-radius: 3px; background: #ffd166; transition: width 0.25s linear }
.daylight.is-failing { color: var(--missed) }
.daylight.is-failing i { background: var(--missed) }

.setup { display: flex; flex-wrap: wrap; align-items: center; gap: 0.6rem 0.75rem }
.setup > span { width: 3.2rem; color: var(--quiet) }
.setup .hint { flex: 1 0 100% }
.setup .segmented { flex: 1 1 calc(100% - 4rem); display: flex }
.setup .segmented button { flex: 1 }
.setup label { flex: 1 0 auto; margin: 0; white-space: nowrap }
.setup .primary { flex: 1 0 auto; height: 2.6rem }
