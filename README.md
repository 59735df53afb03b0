# Grid References Under Pressure

A map reference drill for rescue volunteers. A call-out is ten calls, each on newly invented hills. Either control gives you four, six or eight figures and you drop a pin, or you're with the casualty and type the figures. When you miss, the page works back from where the team went to the slip that sent it there, and draws the way. That slip then comes back until you've got it right.

The first screen has a map to try references on, and an example of each slip. Tap to pin, drag to move, and scroll or pinch to zoom. The arrow keys, `+`, `-` and Enter work too. The clock can be turned off.

    stet run --watch    # serves it at http://127.0.0.1:8080
    stet test           # needs Node 22.15 or later, and Chromium
    stet prove
    stet release        # writes the site to site/dist

It's written in Stet, whose pages are experimental, and has been tried only in Chromium. There's no server. Your choices, and the slips that are coming back, are kept in the browser. A reload ends a call-out.

## The rules

- A reference gives east before north, and names the square to the north and east of its point. Any pin inside that square is right. A square includes its south and west edges.
- Leading zeros are kept.
- A place where swapping the halves changes nothing is never used to test that slip.
- Each miss is tested for these four slips, and then for two together. If none fits, it's called a miscount, which isn't brought back.

| Slip | In figures | With a pin |
|-|-|-|
| Swapped halves | North was given first | The same |
| Wrong corner | A half is one too high, though its own line was nearer | One square south, west or both |
| Rounding up | A half is one too high, and the next line was nearer | One square north, east or both |
| Dropped zeros | Any zero was left out of a half | Where the figures would lead without that zero |

- The team goes to the pin, or to the middle of the square that the figures name. The further that is from the casualty, the sooner and the more often the slip comes back. Of two slips in one miss, each answers for its own part of the way.

| Furthest astray | Calls before each retest | Retests to pass |
|-|-:|-:|
| Under 100 m | 5 | 1 |
| Under 1 km | 3 | 2 |
| Under 10 km | 2 | 3 |
| 10 km or more | 1 | 4 |

- If several slips are due, the furthest goes first. If all four are waiting, the furthest comes early. Making a slip again starts its retests over.
- The wrong number of figures is a miss only if dropped zeros account for it. Otherwise control asks again.
- Against the clock, a call has 30, 45 or 75 seconds by its precision, which don't pass while the page is hidden. An answer that isn't sent in time isn't marked, since half of one could look like a slip.

## What's proved

These hold for every input. The claims are in site/src/rules.

- A pin is marked right exactly when it's in the square north and east of the reference's point. Figures are marked right exactly when they're that point's, east first and at full length. Turning a tap into a place, and typed text into figures, is only tested.
- A reference is written east first, and each half at its full length.
- No call that tests for swapping can be made at a place whose halves are the same, and nobody is told that they swapped such halves.
- Swapped halves are always recognised. The slips that are blamed lead, in order, to exactly the square that was given, and two are never blamed where one would do. Only a square next door is put down to a corner or to rounding. What else counts as each slip is only tested.
- The table above never gives a slip that went further a longer wait, or fewer retests. Every slip that's blamed is put down to come back at least that soon and that often. Each other call brings its turn nearer, and the furthest of those that are due is what's tested next. Only a right answer to a retest counts toward clearing it. The distances themselves are only tested.
- A call can't be answered twice.

## What's only tested

- That someone who has a slip is caught by each call that tests it, and told the right one.
- All that the page shows and does: the map, the margins, the marks, the wording, the clock, the debrief and saving. The page tests use a stand-in volunteer, which finds its way by the numbers in the margins alone.
- The hills. How they look was only judged by eye.

The drill can't be done without seeing the map.

## The code

site/src/rules has the rules, and land/ invents the hills. Neither has vars or views. map/ draws and moves the map, screens/ has what goes round it, and drill.stet has the state.

The page uses Stet's look, icons, dialog, data_table, gestures and zoomable's buttons. Two parts that might have fitted were left:

- zoomable's frame enlarges a fixed picture. Here the grid gains lines as you close in, the margins stay put, and the view has to leave the sheet to follow a lost team.
- shortcuts is for commands across a page. The few keys here belong to the map, and gestures reads them.
