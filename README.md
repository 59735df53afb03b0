# Grid References Under Pressure

This is a drill for mountain rescue volunteers, who have to turn a string of figures into a spot on the map, and back again. When you get one wrong, it works back from where the team went to the mistake that sent it there. That mistake then comes back until you've got it right.

## Running it

The drill is a web page with no server. It's written in Stet, whose pages are experimental. The tests need Node 22.15 or later, and Chromium.

    stet run --watch    # serves it at http://127.0.0.1:8080
    stet test --scripts # runs the tests
    stet prove          # checks the proofs
    stet release        # writes the site to site/dist

Open that address, and press "Start a call-out". Tap the map to put a pin on it, drag to move it, and scroll or pinch to zoom. The arrow keys, `+`, `-` and Enter work too.

## Its words

- A **reference**, such as 044 062, names a square. Its first **half** is the **easting**, and its second is the **northing**. Its **precision** is four, six or eight figures, for a square of 1 km, 100 m or 10 m.
- A **call** is one question from **control** about a casualty, on a **sheet** of hills that are invented for each place. A **call-out** is ten calls.
- A call has one of two **tasks**. In a **plotting**, you're given a reference and put a pin on the map. In a **reading**, you're shown the casualty and type the reference.
- A wrong answer is a **miss**, and a **slip** is a known mistake that explains one. The call's **outcome** names the slip, and draws the way that it sent the team.
- The **board** lists the slips that are coming back, and a call that brings one back is a **retest**.
- There are two maps. The **training grid** draws every line that a reference can name. **Paper** has only kilometre lines, so the **tenths** between them are judged by eye, or measured with a see-through scale called a **romer**.
- The **lesson**, on the first screen, has a map to try references on and an example of each slip. From an example you can **practise** that slip for a whole call-out.

## An example

Calls are dealt at random in a browser, but `stet eval` always deals the same ones. This opens the real page, chooses six figures, and answers the first call twice over, by putting a pin in the square that's given.

    stet eval site/src/app.stet <<'END'
    fn first_call(east: Str, north: Str) -> List<Text> {
      tab = called_out(["Six"])
      asked = tab.texts(css(".radio h2"))
      answer(tab, east, north)
      told = tab.texts(css(".radio strong, .radio h2"))
      tab.close()
      asked + told
    }
    first_call("396", "003")
    first_call("396", "030")
    END

It prints:

    first_call("396", "003") => ["396 003", "Found"]
    first_call("396", "030") => ["396 003", "Dropped zeros.", "2.7 km astray"]

Control asks for 396 003, and a pin there finds the casualty. Someone who loses a zero takes the northing for 03, which is 3 km up the map and not 300 m. The drill names that slip, and says that the team went 2.7 km astray.

## The rules

### What must always hold

- A reference gives east before north, and names the square to the north and east of its point. A square includes its south and west edges.
- Any pin inside that square is right, and the same answers are right on both maps.
- Leading zeros are kept.
- A place where swapping the halves changes nothing is never used to test that slip. On paper, the halves' kilometres have to differ too.
- The further a slip sends the team astray, the sooner and the more often it comes back.
- A slip that's due is retested within eight of the calls that could test it, unless it's made again first, or [several tabs](#several-tabs) are in use.

### Slips

Each miss is tested for these four slips, and then for two together: a swap with any other, or, in typed figures, dropped zeros with a wrong corner or rounding. If none fits, it's called a miscount, which isn't brought back. Paper has [a fifth slip](#misjudged-tenths).

| Slip | In figures | With a pin |
|-|-|-|
| Swapped halves | North was given first | The same |
| Wrong corner | A half is one too high, though its own line was nearer | One square south, west or both |
| Rounding up | A half is one too high, and the next line was nearer | One square north, east or both |
| Dropped zeros | Any zeros were left out of a half, which still has a figure. Or a half has its full length, with one or more of its leading zeros moved to its end | Where two or more figures that are left would lead, unless the right ones lead there too |

- The team goes to the pin, or to the middle of the square that the figures name. Of two slips in one miss, each answers for its own part of the way.
- In what's said of a slip, "the easting" and "the northing" are the halves of the right reference, even if they were sent swapped.
- If only one half is wrong, the outcome names only its direction: east, west, north or south. Otherwise it names the nearest of eight.
- A call that tests dropped zeros catches whoever drops one leading zero from every half that has one. In a plotting, that has to lead to a different square, on the sheet. So a half that's all zeros is never in such a plotting, and is never such a reading's only half with a leading zero.

### Typed figures

- The right number of figures is split in the middle, wherever the gap is.
- Any other number is a miss only if dropped zeros account for the halves as they were typed. Otherwise control asks again.
- Short figures with no gap, or several, are split so as to blame the fewest slips. In a tie, a split with no zeros moved goes first, then the one nearer the middle, and then the shorter easting. That may not be what was meant: `55049`, for 550 049, is taken as `55 049`, which is 470 m astray and not 44.5 km.
- While reading, figures, gaps and Backspace go to the end of the answer, even after the map or its buttons have been clicked. A hyphen still zooms the map out, and Space still presses a button that was reached by Tab.

### Retests

A slip on the board waits for some calls, and is then **due**. It's cleared once its last retest is passed.

| Furthest astray | Calls before each retest | Retests to pass |
|-|-:|-:|
| Under 100 m | 5 | 1 |
| Under 1 km | 3 | 2 |
| Under 10 km | 2 | 3 |
| 10 km or more | 1 | 4 |

- Making a slip again starts its retests over, at the furthest that it has sent the team since it was last cleared.
- A slip comes back in the task that it was last made in. At four figures, dropped zeros always come back as reading, since the pin would be off the sheet.
- A slip is **passed over** when it's due as a call opens, and that call tests another. Its count of those starts again when it's retested or made.
- A call shortens waits and adds to counts once it's answered or too late, and not if it's abandoned.
- A slip that has been passed over five times goes next. If several have, the one passed over most goes first, and then the furthest. Otherwise the furthest that's due goes first.
- If all four slips are waiting, the furthest comes early, except in practice.

### Practice

- The example of each slip but misjudged tenths has "Practise this slip". It starts a call-out with the chosen map, figures and clock, whose calls are set to tempt that slip. The heading names the slip until the volunteer stands down, and "Go out again" practises it again.
- Plotting comes first, and then whichever task the last call wasn't. A retest is in its own task, and at four figures dropped zeros are always read.
- Answers are marked as in any call, and any slip that's made goes on the board.
- If the practised slip is due, the call is its retest. Otherwise it's only practice, which shortens every wait, passes no retest, and isn't called one.
- Practice gives way to a slip that can't wait any longer. That's one that has been passed over five times, or the first of the other four once each has been passed over four times. Three times is enough for those four if the practised slip is one call from due, since it could then go ahead of them all. That call is an ordinary retest under the same heading. Only its outcome says why it came, and practice then goes on.

### The paper map

- The training grid is the default, and a call-out keeps the map that it began with.
- Paper has no eight-figure calls. "Eight" and "Mixed" give six figures in their place.
- While a paper call is open, nothing but the romer shows where the tenths lie. Only kilometre lines are drawn and numbered, and the pin neither lights up its square nor snaps to one. An arrow key's step depends on the zoom, and never divides a tenth evenly, so presses can't be counted off. Shift makes it longer. Outcomes show the finer lines.
- A reading opens with the casualty's whole kilometre square in sight, with its numbers. A tap or an arrow key does the same for the pin. Zoom stops while such a square still fits.

### The romer

- In six-figure paper calls, and on the lesson's paper map, "Romer" brings it out or puts it away. The button is pale and outlined while it's away, and solid while it's out. It's away at first, and then as that button last left it.
- At six figures on paper, a retest or a practice call of rounding up, the wrong corner or misjudged tenths opens with it out, for that call alone.
- Its arms run a kilometre west and south from its corner, and are marked in tenths. With the corner on a place, the last mark before each grid line is that half's third figure, at any zoom and on any screen. Where the marks are too close for every number, only 2, 4, 6 and 8 are numbered. A line at the sheet's edge is the map's frame, so the mark beyond it can't be seen.
- A tap puts its corner there. A drag that starts on it moves it and leaves the map still, and any other drag moves the map. The arrow keys move it too, but in the answer's field they move the caret.
- It never snaps, or finds the casualty by itself. It comes out on the pin, or where it was left in this call, if that's in sight. Otherwise it comes out north-east of the middle of the view.
- While plotting, moving it puts the pin at its corner. The pin stays when it's put away.

### Misjudged tenths

- On paper at six figures, a pin or a full-length answer that misses, but is in the casualty's kilometre square, is misjudged tenths, unless it's swapped halves. The outcome gives each wrong tenth, and the right one.
- If the romer was out at any time in the call, rounding up and the wrong corner also come before it. By eye, those two can't be told from a poor guess within the kilometre square, so the outcome only says when one would fit too.
- A miss that no single slip explains, but that would be misjudged tenths with its halves swapped back, is both slips. Every other miss is as on the training grid.
- It's measured and brought back like the others, but only on paper at six figures. Any other call is dealt as if it weren't there, and leaves its wait and its count alone.
- It's tested only when it's due, and never comes early. It starts over whenever it's made, so someone who keeps misjudging keeps putting off its retest. That's meant, since the romer is always there.

### The clock

- The clock can be turned off. Against it, a call has 30, 45 or 75 seconds by its precision, or 60 for six figures on paper. They don't pass while the page is hidden.
- An answer that isn't sent in time isn't marked, since half of one could look like a slip. Keys that come too late do nothing, so it then takes Tab and Enter, or a click, to go on.

### What's saved

- The browser keeps your choices, including the map and the romer, and the board with its counts. A slip that was saved with no count has one of nought.
- A reload ends a call-out.

### Several tabs

- Tabs share one board, and calls that are open together each count. They can pass a slip over more than seven times, and a retest that's open in two tabs counts twice, with no wait between. In practice it doesn't, since the slip has to be due both as the call opens and as it's answered.
- "You've cleared it" is said only of a slip that this answer cleared. One that another tab has forgotten or cleared is "no longer coming back".

### The screen

- An outcome's map goes to the casualty, whatever a hand is doing. A press, a drag or a pinch, of the map or the romer, has no effect once the call, outcome or example that it began in has given way to another. Scrolling, which is how a trackpad pinches, counts as one gesture until it pauses for 0.3 seconds.
- Every figure that's given or typed shows, from 288 pixels wide with the usual font, and from 360 wide with fonts up to 24 px. The field's type shrinks to fit, and "Send the team" narrows to make room. With larger text the button may go underneath, and the map may take scrolling to.
- From 320 by 568 up, held either way and with the usual font, each label of an outcome or of the lesson is whole, on the map and clear of the others, once the map has settled. It takes the nearest room to where it belongs, and on a crowded map they're all pushed together. A label goes when its place is moved out of sight.
- A slip is labelled if its part of the way is longer than about a third of the map, unless no room can be found.
- No label covers the dot on the right square's corner, the casualty's cross, or the pin of a miss. The names of hills and woods are printed under them.
- A distance is never parted from its unit at the end of a line.

### Limits

These are known, and are meant to stay.

- The drill can't be done without seeing the map.
- It has been tried only in Chromium, and never on a real phone, with an on-screen keyboard or with a screen reader.
- On paper, dropped zeros aren't caught together with a misjudged tenth, and their calls don't lend the romer. Such a pin is a miscount. For such figures control asks again, which gives the slip away. If they also fit dropped zeros with rounding up or the wrong corner, those are blamed, even by eye.
- Plottings of dropped zeros use few halves, since the wrong place has to be on the sheet. A half with a leading zero is 002, 003 or 004 at six figures, and from 0020 to 0049 at eight.
- While plotting, a click on a zoom button or a margin takes the keys from the map, until it has the focus again. While reading, Enter doesn't send the answer after a click on a margin, and nothing says so.
- A call-out may come to the same place twice, with the same hills. At four figures that happens in about one practice of dropped zeros in 20, and one other call-out in 170.

## What's proved

These hold for every input, but they're proved of the rules, and not of the page round them. It's only tested that the page hands the rules what the volunteer chose, tapped and typed, whether the romer was out, and the latest board. So is all that it then draws, says and saves.

- **Marking.** On both maps, a pin is right exactly when it's in the reference's square. Figures are right exactly when they're that square's, east first and at full length, which is also how a reference is written. A call can't be answered twice.
- **Typing.** What's marked has just the figures that were typed. They're split, and marked or asked for again, as "Typed figures" says, and control gives the true reason. How a tie between splits is settled isn't proved.
- **Slips.** Each of the five is blamed exactly when its rule says so. A pin that fits dropped zeros and another slip is the other. Misjudged tenths never hides a lone swap or dropped zeros, and nobody is told that they swapped halves that are the same.
- **Two slips** lead, in order, to exactly the square that was given, and are never blamed where one would do. A miss is a miscount only if no slip, and no listed pair, leads there. If several pairs fit, which is named isn't proved.
- **Distances** are straight, to the nearest metre, from the casualty to where the team went. Two slips meet in the middle of the square that the first led to.
- **Fair calls.** No call tests swapping where the rules forbid it, and every call gives its slip a chance to be made. In a test of dropped zeros, whoever drops one leading zero from every half that has one, and makes no other mistake, is blamed for it. That the drill can always come up with such a call is only tested.
- **The board.** Each answered call changes the waits, the counts and the retests to pass as the rules say, and adds no slip that wasn't made. Only a right answer to its retest counts toward clearing a slip. If a save was edited to ask for more retests, those stand.
- **The next call** is the due slip that the rules put first, in the task that they give, and none comes early unless they allow it. Practice tempts its slip, gives way, and is a retest exactly as they say. A call-out keeps to one map, and has no eight-figure calls on paper. Which slip a fresh call tempts, and which calls open with the romer, are only tested.
- **Turns.** Starting from counts of nought, no slip is passed over more than seven times, however the maps, practice and other call-outs are mixed. This and the waits are proved for one call at a time, and not for several tabs.
- **Paper** is never given a line that's finer than a kilometre, or a number between two kilometres. That its lines are there, in the right places and rightly numbered, and that nothing else shows the tenths, is only tested.
- **Labels.** An outcome's labels overlap neither each other, the dot nor the cross. The casualty's and the team's are placed just while their places are in sight. Any label that's handed over to be arranged, the lesson's included, is put wholly on the map and clear of the rest, unless there's no room beside them as they've been placed. Only a slip's is then left out. It's only tested that the smallest maps have room, that the right labels are handed over, and that the map, the marks and the labels are rightly measured.
- **Recording.** The page changes the board for a call only as that call is closed, and with its own verdict. That it always does so, and just once, is only tested. "Forget these slips" acts only once it's confirmed. These two proofs rely on Stet's experimental model of a page.

## What's only tested

- The tests check that someone who has any slip is caught by each call that tests it, and is told the right one, which on paper can take the romer. They check that the words name just the halves that were spoilt.
- They check that there are new hills for each place, that plottings of dropped zeros are varied, and that counts last through a reload.
- They work the page's map, romer, keys, clock, debrief and saving, by mouse, touch and keys. Most use a stand-in volunteer, which goes by the numbers in the margins and the positions that the page asks for.
- They measure in Chromium where the lines, the marks, the romer and the labels are really drawn, and that a call fits windows from a small phone's to a laptop's. They try each gesture across each change of scene, and the figures in 17 widths with five fonts.

No test sees colour, so the hills, the contrast of the lines and marks, and the romer's button are judged by eye.

## The code

It's all in site/src. drill.stet has the state, map/ draws and moves the map, and screens/ has what goes round it. rules/ has the rules and land/ invents the hills, and neither has vars or views.

- **An answer** goes from typing.stet to marking.stet, which asks diagnosis.stet for its slips. slips.stet, zeros.stet and tenths.stet tell each one.
- **A call** is chosen by callout.stet, and its report goes to the board, in recall.stet. recording.stet states what that has to do, and turns.stet proves that every slip gets its turn.
- **The map** is drawn by map.stet. surface.stet follows its gestures, and controls.stet says what a tap or a key does.
- **The claims** are in rules/, apart from those in map/graticule.stet, map/room.stet, screens/labelling.stet and app.stet. A function whose name ends in `_by_rule` states a rule and never runs. Keep it apart from the code that's proved against it.
- **The tests** of a module are beside it. tabs.tests opens the page, volunteer.tests works it, and rules/saves.tests writes saved boards. Tests of the whole page are named for their subject, such as positions.tests for where things are drawn, and fitting.tests for what fits the window. The scripts in test/ drive Chromium themselves, to choose its font or the call that's dealt.

The page uses Stet's look, icons, dialog, data_table, gestures and zoomable's buttons. Two parts that might have fitted were left:

- zoomable's frame enlarges a fixed picture. Here the grid gains lines as you close in, the margins stay put, and the view has to leave the sheet to follow a lost team.
- shortcuts is for commands across a page. The few keys here belong to the map, and gestures reads them.

A drag of the romer doesn't go through gestures, whose slack could take a nudge of a few pixels for a tap.
