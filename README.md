# Grid References Under Pressure

A map reference drill for rescue volunteers. A call-out is ten calls, on hills that are invented for each place. Either control gives you four, six or eight figures and you drop a pin, or you're with the casualty and type the figures. When you miss, the page works back from where the team went to the slip that sent it there, and draws the way. That slip then comes back until you've got it right.

The drill is on a training grid, which draws every line that a reference can name, or on a paper map, which has kilometre lines alone, and a romer to measure the tenths with.

The first screen has a map to try references on, and an example of each slip, from which a slip can be practised for a whole call-out. Tap to pin, drag to move, and scroll or pinch to zoom. The arrow keys, `+`, `-` and Enter work too. The clock can be turned off.

    stet run --watch    # serves it at http://127.0.0.1:8080
    stet test --scripts # needs Node 22.15 or later, and Chromium
    stet prove
    stet release        # writes the site to site/dist

It's written in Stet, whose pages are experimental, and has been tried only in Chromium. There's no server. Your choices, and the slips that are coming back, are kept in the browser. A reload ends a call-out.

## The rules

- A reference gives east before north, and names the square to the north and east of its point. Any pin inside that square is right. A square includes its south and west edges.
- Leading zeros are kept.
- A place where swapping the halves changes nothing is never used to test that slip.
- A plotting tests dropped zeros only if dropping one leading zero from every half that has one leads to a different square, on the sheet. Whoever does that is caught by every call that tests the slip. So a half that's all zeros is never in such a plotting, and is never a reading's only half with a leading zero, since moving its zero would change nothing.
- Each miss is tested for these four slips, and then for two together: a swap with any other, or, in typed figures, dropped zeros with a wrong corner or rounding. If none fits, it's called a miscount, which isn't brought back. Paper has a fifth slip, below.

| Slip | In figures | With a pin |
|-|-|-|
| Swapped halves | North was given first | The same |
| Wrong corner | A half is one too high, though its own line was nearer | One square south, west or both |
| Rounding up | A half is one too high, and the next line was nearer | One square north, east or both |
| Dropped zeros | Any zeros were left out of a half, which still has a figure. Or a half has its full length, with one or more of its leading zeros moved to its end | Where two or more figures that are left would lead, unless the right ones lead there too |

- The team goes to the pin, or to the middle of the square that the figures name. The further that is from the casualty, the sooner and the more often the slip comes back. Of two slips in one miss, each answers for its own part of the way.
- In what's said of a slip, "the easting" and "the northing" are the halves of the right reference, even if they were sent swapped.
- If only one half is wrong, the outcome names only its direction: east, west, north or south. Otherwise it names the nearest of eight.

| Furthest astray | Calls before each retest | Retests to pass |
|-|-:|-:|
| Under 100 m | 5 | 1 |
| Under 1 km | 3 | 2 |
| Under 10 km | 2 | 3 |
| 10 km or more | 1 | 4 |

- A slip is passed over when it's due as a call opens, and that call tests another. As with a wait, a call counts once it's answered or too late, and not if it's abandoned. The count lasts across call-outs and reloads, and starts again when the slip is retested or made again. A slip that was saved with no count has one of nought.
- A slip that has been passed over five times goes next. If several have, the one passed over most goes first, and then the furthest. Otherwise the furthest that's due goes first. So a slip that's due is retested within eight of the calls that could test it, unless it's made again first.
- If all four slips are waiting, the furthest comes early, except in practice. Making a slip again starts its retests over, at the furthest that it has sent the team since it was last cleared.
- "You've cleared it" is said only of a slip that this answer cleared. One that another tab has forgotten or cleared is "no longer coming back".
- A slip comes back in the task that it was last made in, plotting or reading. At four figures, dropped zeros always come back as reading, since the pin would be off the sheet.
- The wrong number of figures is a miss only if dropped zeros account for the halves as they were typed. Otherwise control asks again. At full length, it doesn't matter where the gap is.
- While reading, figures, gaps and Backspace go to the end of the answer, even after the map or its buttons have been clicked. A hyphen still zooms the map out, and Space still presses a button that was reached by Tab.
- Against the clock, a call has 30, 45 or 75 seconds by its precision, or 60 for six figures on paper, which don't pass while the page is hidden. An answer that isn't sent in time isn't marked, since half of one could look like a slip. Keys that come too late do nothing, so it then takes Tab and Enter, or a click, to go on.
- An outcome's map goes to the casualty, whatever a hand is doing. A press, a drag or a pinch, of the map or the romer, has no effect once the call, outcome or example that it began in has given way to another. Scrolling, which is how a trackpad pinches, counts as one gesture until it pauses for 0.3 seconds.
- Every figure that's given or typed shows, from 288 pixels wide with the usual font, and from 360 wide with fonts up to 24 px. The field's type shrinks to fit what's in it, and "Send the team" narrows to make room. With larger text the button may go underneath, and the map may take scrolling to.
- From 320 by 568 up, held either way and with the usual font, each label of an outcome or of the lesson is whole, on the map and clear of the others, once the map has settled. It takes the nearest room to where it belongs, and on a crowded map they're all pushed together. A label goes when its place is moved out of sight.
- A slip is labelled if its part of the way is longer than about a third of the map, unless no room can be found.
- No label covers the dot on the right square's corner, the cross, or the pin of a miss. The names of hills and woods are printed under them.
- A distance is never parted from its unit at the end of a line.

### The paper map

- The training grid is the default. The choice is remembered, and a call-out keeps the map that it began with. The same answers are right on both.
- While a paper call is open, nothing but the romer shows where the tenths lie. Only kilometre lines are drawn and numbered, and the pin neither lights up its square nor snaps to one. An arrow key's step depends on the zoom, and never divides a tenth evenly, so presses can't be counted off in tenths. Shift makes it longer. Outcomes show the finer lines.
- A reading opens with the casualty's whole kilometre square in sight, with its numbers. A tap or an arrow key does the same for the pin. Zoom stops while such a square still fits.
- Paper has no eight-figure calls. "Eight" and "Mixed" give six figures in their place.
- A call tests swapping only where the halves' kilometres differ.

### The romer

- In six-figure paper calls, and on the first screen's paper map, "Romer" brings it out or puts it away. The button is pale and outlined while the romer is away, and solid while it's out. The romer is away at first, and then as that button last left it, even after a reload.
- Its arms run a kilometre west and south from its corner, and are marked in tenths. With the corner on a place, the last mark before each grid line is that half's third figure, at any zoom and on any screen. Where the marks are too close for every number, only 2, 4, 6 and 8 are numbered. A line at the sheet's edge is the map's frame, so the mark beyond it can't be seen.
- A tap puts its corner there. A drag that starts on it moves it and leaves the map still, and any other drag moves the map. The arrow keys move it too, but in the answer's field they still move the caret.
- It never snaps, or finds the casualty by itself. It comes out on the pin, or where it was left in this call, if that's in sight. Otherwise it comes out north-east of the middle of the view.
- While plotting, moving it puts the pin at its corner. The pin stays when it's put away.

### Misjudged tenths

- On paper at six figures, a pin or a full-length answer that misses, but is in the casualty's kilometre square, is misjudged tenths, unless it's swapped halves. The outcome gives each wrong tenth, and the right one.
- If the romer was out at any time in the call, rounding up and the wrong corner also come before it. **By eye, the drill can't tell those two from a poor guess** within the kilometre square. It then blames misjudged tenths alone, and the outcome only says when one of them would fit too.
- A miss that no single slip explains, but that would be misjudged tenths with its halves swapped back, is both slips. Every other miss is as on the training grid.
- It's measured and brought back like the others, but only on paper at six figures. Any other call is dealt as if it weren't there, and leaves its wait and its count alone.
- Like the others, it starts over whenever it's made. So someone who misjudges the tenths in most calls keeps putting off its retest. That's meant, since the romer is always there to be brought out.
- It's tested only when it's due. If the other four are all waiting and it isn't due, the furthest of those four comes early.
- Six-figure paper retests of it, of rounding up and of the wrong corner open with the romer out, for that call alone.

### Practice

- The example of each slip but misjudged tenths has "Practise this slip". It starts a call-out on the chosen map, with the chosen figures and clock, whose calls are set to tempt that slip. The heading names the slip until the volunteer stands down, and "Go out again" practises it again.
- Plotting comes first, and then whichever task the last call wasn't. A retest is in its own task, and at four figures dropped zeros are always read.
- Answers are marked as in any call, and any slip that's made goes on the board.
- If the practised slip is due, the call is its retest. Otherwise it's only practice, which shortens every wait as any call does, passes no retest, and isn't called one. With several tabs, the slip has to be due both as the call opens and as it's answered.
- On paper at six figures, practice of rounding up and of the wrong corner opens with the romer out, for that call alone.
- **Practice gives way to a slip that can't wait any longer,** since one that's due has to be retested within eight calls. A practice call passes over the other slips that are due, as any call does, and one that has been passed over five times goes next. That call is an ordinary retest, its outcome says why it came, and practice then goes on.
- If all four of the other slips have been passed over four times, the first of them goes then, or the last would wait for a ninth call. Three times is enough if the practised slip is one call from due, since it could then go ahead of them all.

### Limits

These are known, and are meant to stay.

- A practice can be interrupted by another slip's retest, under the same heading, as above.
- Short figures with no gap may not be split as they were meant. `55049`, for 550 049, is taken as `55 049`, so the zero is said to be missing from the easting.
- On paper, dropped zeros aren't caught together with a misjudged tenth. Such a pin is a miscount. For such figures control asks again, unless they also fit dropped zeros with rounding up or the wrong corner, which are then blamed.
- A retest that's open in two tabs counts twice, with no wait between, unless it's in practice.
- Plottings of dropped zeros use few halves, since the wrong place has to be on the sheet. A half with a leading zero is 002, 003 or 004 at six figures, and from 0020 to 0049 at eight.
- While plotting, a click on a zoom button or a margin takes the keys from the map, so the arrow keys and Enter don't move or send the pin until the map has the focus again. While reading, Enter doesn't send the answer after a click on a margin.
- A call-out may come to the same place twice, and it then has the same hills.

## What's proved

These hold for every input. They're proved of the rules, and not of the page round them. So it's only tested that the page hands the rules what the volunteer chose, tapped and typed, whether the romer was out, and the latest board. So is all that it then draws, says and saves.

- **Marking.** On both maps, a pin is marked right exactly when it's in the square north and east of the reference's point. Figures are marked right exactly when they're that point's, east first and at full length, which is also how a reference is written. A call can't be answered twice.
- **Typing.** What's marked has just the figures that were typed, so no zero is lost or put back. The right number of figures is always taken, and split in the middle. Any other number is split at the gap that was typed, and is marked exactly when dropped zeros account for those halves, alone or after another slip. Otherwise control asks again, for the true reason.
- **Short figures with no gap, or several,** are split so as to blame the fewest slips. That may not be the split that the volunteer meant. How a tie is settled isn't proved: a split with no zeros moved goes first, then the one nearer the middle, and then the shorter easting.
- **The slips.** Unless it's misjudged tenths, a miss is put down to a slip exactly when the first table says so, in figures and with a pin. If a pin fits dropped zeros and another slip, it's the other. Nobody is told that they swapped halves that are the same.
- **Misjudged tenths** is blamed, alone or with a swap, exactly when its rules say so, and so only on paper at six figures. It's never blamed where a swap alone, or dropped zeros alone, would explain the miss. Every other miss is as on the training grid.
- **Two slips.** The slips that are blamed lead, in order, to exactly the square that was given. Two are never blamed where one would do. A miss is a miscount only if no single slip leads there, and none of the pairs that the rules list. Other pairs, such as dropped zeros with a misjudged tenth, aren't looked for. If several pairs fit, which is named isn't proved.
- **Distances.** The team goes to the pin, or to the middle of the square that the figures name. A miss is the straight distance from there to the casualty, to the nearest metre. Two slips meet in the middle of the square that the first one led to, and each is measured over its own part.
- **Fair calls.** No call tests for swapping at a place whose halves are the same, or on paper at one whose kilometres are. Every call gives its slip a chance to be made. A reading has a nearer next line for rounding up, none for the wrong corner, and a leading zero for dropped zeros. A plotting has the wrong place on its sheet. That the drill can always come up with such a call is only tested.
- **Dropped zeros are caught.** In a call that tests them, whoever drops a leading zero from every half that has one, and makes no other mistake, misses and is blamed for that slip.
- **Retests.** A slip that's blamed starts over, with the wait and the retests in the second table, and no other slip is added. (If a save was edited to ask for more retests, those stand.) Any other call that could test it shortens its wait, practice included, and one that couldn't leaves it alone. Only a right answer to its retest counts toward clearing it, and it's cleared exactly when the last is passed.
- **The next call,** outside practice, is the due slip that the rules put first, in the task that they give. Misjudged tenths is tested only on paper at six figures, and only when it's due. None of the other four comes early unless all four are waiting, and then it's the furthest of them. A call-out keeps to one map, and has no eight-figure calls on paper. The order of the other calls, and which open with the romer, are only tested.
- **Practice.** Each call tempts the practised slip, unless the rules say to give way. Then it retests the due slip that they put first. A call of the practised slip is its retest, in its own task, exactly when the slip is due. Otherwise it passes no retest, shortens the wait, and takes its turn at plotting or reading.
- **Turns.** A slip's count grows by one for each call that passes it over, and goes back to nought when it's retested or made. Starting from counts of nought, no slip is passed over more than seven times. So one that's due is retested within eight of the answered calls that could test it, unless it's made again first. That's so however the two maps, practice and other call-outs are mixed.
- **Paper's lines.** Paper is never given a grid that's finer than a kilometre, or a number between two kilometres, at any zoom. That its lines are there, in the right places and rightly numbered, and that nothing else shows the tenths, is only tested.
- **Labels.** An outcome's labels are given places that overlap neither each other, the dot nor the cross. The casualty's and the team's have one just while their places are in sight. Any label that's handed over to be arranged, the lesson's included, is put wholly on the map and clear of the rest, unless there's no room for it beside them as they've been placed. Only a slip's is then left out. That the smallest maps do have room is only tested. So is handing over the right labels, and working out where the marks are and how large the map and the labels are.
- **Recording.** The page changes the board for a call only as that call is closed, and with its own verdict. That it always does so, and just once, is only tested.
- **"Forget these slips"** acts only once it's confirmed.

**Waits and turns are proved for one call at a time.** Calls that are open together in several tabs each count. They can pass a slip over more than seven times, and outside practice they can pass its retests with no wait between.

The claims are in site/src/rules, with three exceptions. Paper's lines are in map/graticule.stet, and labels in map/room.stet and screens/labelling.stet. Recording and forgetting are in app.stet, and rely on Stet's experimental model of a page.

## What's only tested

- That someone who has a slip is caught by each call that tests it, and told the right one, which on paper can take the romer. It's proved only for a leading zero that's left out, with no other mistake.
- That what's said of a slip names just the halves that it spoilt, with a swap or without.
- That plottings of dropped zeros come at varied places, with the zero in either half, and that counts last through a reload.
- All that the page shows and does: the map, the margins, the marks, the wording, the keys, the clock, the debrief and saving. Most page tests use a stand-in volunteer, which finds its way by the numbers in the margins, and by the positions that the page asks for.
- Where things are really drawn. positions.tests measures the numbers, the grid lines, the pin, the cross, the squares and the way back in Chromium, to a pixel, on four sizes of screen. It also plots and reads at each precision by those pixels alone. labels.tests measures the labels against the map's edges, the marks and each other, for near and far misses and the lesson, in six windows. test/labels.mjs does so for four chosen calls.
- The romer. romer.tests works it by mouse, touch and keys, and positions.tests reads the figures off its pixels, on four sizes of screen and at four zooms.
- That a call, its map, the margins' numbers and the romer's button open in sight together. fitting.tests tries windows from a small phone's, held either way, to a laptop's.
- That no gesture carries over. holding.tests keeps each kind going as the light goes, an answer is sent, a call opens and an example is chosen.
- That every figure can be read. test/legible.mjs drives Chromium itself, to change its default font, and tries 17 widths with five fonts.
- That there are hills, and new ones for each place.

No test sees colour, so the look of the hills, that the lines and marks stand out from them, and the outline and fill of the romer's button are judged by eye.

The drill can't be done without seeing the map.

## The code

site/src/rules has the rules, and land/ invents the hills. Neither has vars or views. map/ draws and moves the map, screens/ has what goes round it, and drill.stet has the state.

The page uses Stet's look, icons, dialog, data_table, gestures and zoomable's buttons. Two parts that might have fitted were left:

- zoomable's frame enlarges a fixed picture. Here the grid gains lines as you close in, the margins stay put, and the view has to leave the sheet to follow a lost team.
- shortcuts is for commands across a page. The few keys here belong to the map, and gestures reads them.

A drag of the romer doesn't go through gestures, whose slack could take a nudge of a few pixels for a tap.
