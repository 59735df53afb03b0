/* East is always amber and north blue, in the lesson. The drill has no such clues. */
.notes .eastward { color: #ffc24d }
.notes .northward { color: #8fc7ff }
.map .eastward { --way: #a85b00 }
.map .northward { --way: #2446b8 }

.route { fill: none; stroke: var(--way); stroke-width: 4; stroke-linecap: round }
path.casing { fill: none; stroke-width: 8; stroke-linejoin: round }

.label:is(.eastward, .northward) { background: var(--way) }

.choices { display: grid; gap: 0.4rem }
.choices button { height: auto; min-height: 2.3rem; padding: 0.35rem 0.3rem; border: 1px solid var(--line); background: none }
.choices button:hover { background: var(--panel) }
.choices button[aria-pressed="true"] { border-color: var(--flare); background: var(--panel) }
.readings { grid-template-columns: 4fr 5fr 6fr }
.readings:not(:has(> :nth-child(3))) { grid-template-columns: 1fr 1fr }
.readings button { display: grid; gap: 0.1rem }
.readings b { font: 700 1.15rem / 1.3 var(--font-figures) }
.readings small { color: var(--quiet); font-weight: 400 }
.slips { grid-template-columns: 1fr 1fr }
.slips > :nth-child(odd):last-child { grid-column: 1 / -1 }
.practise { height: 2.6rem; border: 1px solid var(--flare); background: var(--panel); color: var(--flare); font-weight: 700 }
.practise:hover { background: var(--line) }
