.notes h3 { color: var(--quiet); font-size: 0.8rem; font-weight: 600; letter-spacing: 0.08em; text-transform: uppercase }
.notes section { display: grid; gap: 0.55rem }
.notes :is(ul, ol) { margin: 0; padding: 0; list-style: none }
.notes li { margin: 0 }

.tests { display: grid; grid-template-columns: repeat(auto-fit, minmax(11rem, 1fr)); gap: 0.3rem }

.tests li {
  display: flex;
  align-items: center;
  gap: 0.25rem;
  padding: 0.1rem 0.6rem;
  border: 1px solid var(--line);
  border-radius: 6px;
  color: var(--quiet);
  font-size: 0.82rem;
}

.tests .is-made { border-color: var(--missed); color: var(--missed); font-weight: 700 }

/* The stops hang on one dashed line, as they do on the map. */
.is-halfway { --tone: #ffd166 }
.stop { display: flex; align-items: center; gap: 0.6rem; color: var(--quiet) }
.stop b { color: var(--tone); font: 700 1.2rem / 1.4 var(--font-figures) }
.stop::before { content: ""; width: 14px; height: 14px; border: 2px solid var(--tone) }
.notes .cause { margin-left: 6px; padding: 0.35rem 0 0.45rem 1.05rem; border-left: 2px dashed #56697a }
.cause h4 { margin: 0; font-size: 1rem }
.cause h4 small { margin-left: 0.3em; color: var(--flare); font-size: 1em }
.cause p { font-size: 0.92rem; line-height: 1.4 }

.board ul { display: grid; gap: 0.6rem }
.board ul:empty { display: none }
.board li { display: grid; grid-template-columns: auto 1fr auto; align-items: baseline; gap: 0.2rem 0.5rem }
.board small { color: var(--quiet) }
.board .only { grid-column: 1 / -1 }
.board i { grid-column: 1 / -1; height: 5px; border-radius: 3px; background: var(--flare); transition: width 0.4s }
.astray { color: var(--flare); font-weight: 700 }

.recall-note { padding: 0.5rem 0.8rem; border-radius: 8px; background: var(--panel) }

.notes h3 small { margin-left: 0.5em; font-size: 1em; font-weight: 400; letter-spacing: 0; text-transform: none }
.log { min-width: 0 }
.log :is(td, th) { height: auto; padding: 0.22rem 0.5rem }
.log .row-link { color: inherit; font-family: var(--font-figures); text-decoration: none; white-space: nowrap }
.log td:last-child { white-space: nowrap }
.toned { color: var(--tone); white-space: normal }
.board .link { justify-self: start; color: var(--quiet) }

@media (pointer: coarse) {
  .help .keys { display: none }
}
