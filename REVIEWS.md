# Reviews

## 2027-01-09, at 1025732

Three bugs, all in what the page shows. Every answer was marked as README.md's rules say, and nothing that was saved was lost.

### What was tried

The released site was worked in Chromium by mouse, touch and keys, going by the margins' numbers alone.

- 820 calls of random play in four windows, from 320 by 568 to 1280 by 800, on both maps, at every precision, in practice and out of it. The answers were right, or had one of the five slips. Each outcome, the board after it, the eight-call rule and each debrief agreed with a model of README.md's rules.
- Double-clicking "Debrief", typing after a click on a margin or a spent zoom button, dragging the romer off the map, a save that was cut short, storage that's full or refused, and the clock on a processor six times slower. All behaved.
- The answer's field in 13 windows, the labels of 150 misses, and two tabs at once.
- Outside the browser, 30,000 call-outs were dealt, to count the places that came twice.

Only Chromium was tried, and no real phone.

### Bugs

1. **The answer's field hides the first figures, so a leading zero seems to have been dropped.**
   - Input: a window of 1024 by 768, as on a tablet held sideways. Choose "Six", and in a reading type `079 405`.
   - Right: the field shows `079 405`. The volunteer has to check the figures before sending them, and keeping the zeros is one of the things that's being drilled.
   - Seen: it shows `79 405`, with no sign that anything is hidden. That was in a retest of dropped zeros, where it looks just like the slip. At eight figures, `0361 0743` shows as `1 0743`. It's the same at 320 by 568 and 568 by 320. At eight figures, nearly two are hidden at 667 by 375, and half of one at 360 by 700. What's sent is still what was typed.

2. **On a phone, the slip's label on the map can be covered or cut off.**
   - Input: 390 by 800, "Six", a reading at 066 132. Send `66 132`.
   - Right: the label on the way back can be read, as "Dropped zeros 59.9 km".
   - Seen: "Casualty 066 132" lies over it, and leaves "ed zeros" and part of the distance. At 667 by 375, `56 455` for 056 455 leaves "zeros", and `04 91` for 004 091 runs the label off the map's edge, as "opped zeros". Of 50 swaps and dropped zeros in each window, over 15% of that label was covered in 2 at 390 by 800, in 5 at 667 by 375, and in none at 1280 by 800. The outcome's own words still give the slip and the distance.

3. **A practice can ask the same call twice, on the same hills.**
   - Input: "Training grid", "Four", and "Practise this slip" under dropped zeros. Answer rightly, and go out again until it happens.
   - Right: README.md says that a call-out is "ten calls, each on newly invented hills".
   - Seen: calls 6 and 9 were both readings at 04 07, with the cross in the same spot, the same contours and the same names. In another call-out it was calls 7 and 8, at 06 07, so the answer had only just been shown. Of 2,000 such practices, 105 had the same place twice. So did 12 of 2,000 ordinary four-figure call-outs.

### For the owner to decide

Each of these was seen, and follows README.md as it's written.

1. **Should figures with no gap be read as having lost a leading zero, before one at the end?** The casualty is at 550 049, and the volunteer drops the northing's zero and types `55049`, as they might on a number pad with no space. It's taken as `55 049`: "You left a zero out of the easting", 470 m astray, with two retests. As `550 49` it would be 44.5 km, with four. At eight figures, `7050436` for 7050 0436 is 47 m in place of 39 km. The two splits are equally near the middle, and the shorter easting is taken.
2. **On paper, should dropped zeros still be caught when a tenth is misjudged too?** Their calls don't lend the romer, so the two can easily come together.
   - Plotting 004 963, a pin in 045 964 is "Miscounted", 4.1 km astray, and isn't held against dropped zeros.
   - Reading 054 844, `54 843` isn't marked. Control asks again, which gives the slip away.
   - In the same call, `54 845` puts rounding up on the board as well, though by eye it can't be told from a poor guess.
3. **Should a retest that's open in two tabs count twice?** Swapped halves was due, with two retests to pass and three calls before each. A call-out was started in each of two tabs, and both first calls were answered rightly. That cleared it, with no wait between. Practice guards against this, and other call-outs don't.
4. **May practice be interrupted?** The ticket asks for "a whole call-out" of one slip. With three other slips due, calls 6, 7 and 8 of a practice of dropped zeros were their retests, under the heading "Practising dropped zeros". Call 7, at 648 935, had no zero in it. Only the outcome says why.
5. **While plotting, should the keys go back to the map after a zoom button is clicked?** The arrow keys then don't move the pin, and Enter doesn't send it, though the help beside the map offers both. While reading, the keys do go back.

## 2027-01-09, a second look, at 269c47f

Four more bugs, all in what the page shows or says. No answer was marked wrongly, and nothing that was saved was lost. The code hasn't changed since the review above, so its bugs and questions still stand.

### What was tried

The released site was worked in Chromium, where that review hadn't looked.

- Larger text, forced colours, and windows from 260 to 2,560 wide.
- 121 calls, each after random taps, drags, pinches, cancelled touches, keys and turns of the screen, with the map's flights on. Each pin went where it was tapped, and was marked by the square that it was drawn in. Each right reading was found, and each outcome showed the casualty.
- The light going during a drag, the wording of two slips together, and a tap in each square of the lesson's map.
- Going back to a call after another tab had made a slip, and thawing a frozen tab. The board was up to date, and the clock had waited.
- Double-tapping "Debrief", sorting the log and showing each of its calls, the browser's own shortcuts on the map, and pasting odd text. All behaved.
- 300 call-outs started in a row. The slowest opened in 0.11 s, and the page's memory stayed at about 5 MB.

Only Chromium was tried. There was no real phone, on-screen keyboard or screen reader.

### Bugs

1. **On a phone with larger text, "Send the team" covers the figures that are to be plotted.**
   - Input: 360 by 640, with the browser's default font at 20 px in place of 16. Choose "Eight", and start a call-out.
   - Right: the whole reference can be read. It's given nowhere else, so without it the pin is a guess, and the guess is marked.
   - Seen: `7650 8679` shows as `7650 86` and a sliver of the 7. At 390 by 800 with a font of 24 px, six figures are cut too: `036 508` shows as `036 5` and part of the 0. With the usual font it happens at 300 wide or less, which is what a page zoom of 125% leaves of a 360 phone. At 300, `7863 6280` shows as `7863 628`, with no sign that a figure is hidden. This is the call's own reference, and not the field in bug 1 above.

2. **If the light goes during a drag, the outcome's map doesn't show the casualty.**
   - Input: "Eight", against the clock. In a plotting, tap twice far from the right place, so that the map closes in. Be dragging the map as the time runs out, and let go a moment later.
   - Right: the map goes to the casualty and the right square, as it does for any other outcome. Someone who's still looking for the place is just who needs to be shown it.
   - Seen: "Too late. The casualty was at 6120 5923", beside 200 m of bare hillside that's 4 km from there. There's no cross, square or label, and the map stays so. It was the same on paper at 390 by 800, with a finger dragging the romer.

3. **After a swap, the zero is said to be missing from the wrong half.**
   - Input: "Six", a reading at 634 036. Send `36 634`.
   - Right: the zero was left out of the northing, 036. The easting, 634, has no zero, and was sent whole. Other slips that come with a swap name the true half: `502 058` for 058 501 gets "You rounded the northing up".
   - Seen: "You left a zero out of the easting", and just below it, "You gave the distance north first". The two slips and their distances are right.

4. **On the narrowest phone, the lesson's labels run off its map.**
   - Input: 320 by 568, the first screen. Tap square 02 03, or any other in the bottom row.
   - Right: "East to 02" can be read, since it's the first half of the lesson.
   - Seen: the map's edge cuts off the lower half of that label, figures and all. In column 05, a sixth of "then north to 03" is cut off, at the end that has the figures. Neither happens at 360 by 640 or 390 by 800.

### For the owner to decide

1. **Are plottings of dropped zeros varied enough?** In 60 of them at six figures, every half that began with a zero was 002, 003 or 004. That follows from the rule that the wrong place has to be on the sheet. So a plotting never tests a single leading zero, as in 043, and a practice has five calls that look much alike.
2. **While reading, should Enter send the answer after a click on a margin?** Type the figures, click one of the margin's numbers, and press Enter. Nothing is sent, and nothing says so. Figures that are typed after such a click do reach the answer, and Enter does work after a click on the legend. README.md promises only the figures, gaps and Backspace.
