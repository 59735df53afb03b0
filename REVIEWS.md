# Reviews

## 2027-01-09, at 1025732

Three bugs, all in what the page shows. Every answer was marked as README.md's rules say, and nothing that was saved was lost.

### What was tried

The released site was worked in Chromium by mouse, touch and keys, going by the margins' numbers alone.

- 820 calls of random play in four windows, from 320 by 568 to 1280 by 800, on both maps, at every precision, in practice and out of it. The answers were right, or had one of the five slips. Each outcome, the board after it, the eight-call rule and each debrief agreed with a model of README.md's rules.
- Double-clicking "Debrief", typing after a click on a margin or a spent zoom button, dragging the romer off the map, a save that was cut short, storage that's full or refused, and the clock on a processor six times slower. All behaved.
- The answer's field in 13 windows, the labels of 150 misses, and two tabs at once.
- Outside the browser, 30,000 call-outs were dealt, to count the places that came twice.

Only Chromium was tried, and no real phone.

### Bugs

1. **The answer's field hides the first figures, so a leading zero seems to have been dropped.**
   - Input: a window of 1024 by 768, as on a tablet held sideways. Choose "Six", and in a reading type `079 405`.
   - Right: the field shows `079 405`. The volunteer has to check the figures before sending them, and keeping the zeros is one of the things that's being drilled.
   - Seen: it shows `79 405`, with no sign that anything is hidden. That was in a retest of dropped zeros, where it looks just like the slip. At eight figures, `0361 0743` shows as `1 0743`. It's the same at 320 by 568 and 568 by 320. At eight figures, nearly two are hidden at 667 by 375, and half of one at 360 by 700. What's sent is still what was typed.

2. **On a phone, the slip's label on the map can be covered or cut off.**
   - Input: 390 by 800, "Six", a reading at 066 132. Send `66 132`.
   - Right: the label on the way back can be read, as "Dropped zeros 59.9 km".
   - Seen: "Casualty 066 132" lies over it, and leaves "ed zeros" and part of the distance. At 667 by 375, `56 455` for 056 455 leaves "zeros", and `04 91` for 004 091 runs the label off the map's edge, as "opped zeros". Of 50 swaps and dropped zeros in each window, over 15% of that label was covered in 2 at 390 by 800, in 5 at 667 by 375, and in none at 1280 by 800. The outcome's own words still give the slip and the distance.

3. **A practice can ask the same call twice, on the same hills.**
   - Input: "Training grid", "Four", and "Practise this slip" under dropped zeros. Answer rightly, and go out again until it happens.
   - Right: README.md says that a call-out is "ten calls, each on newly invented hills".
   - Seen: calls 6 and 9 were both readings at 04 07, with the cross in the same spot, the same contours and the same names. In another call-out it was calls 7 and 8, at 06 07, so the answer had only just been shown. Of 2,000 such practices, 105 had the same place twice. So did 12 of 2,000 ordinary four-figure call-outs.

### For the owner to decide

Each of these was seen, and follows README.md as it's written.

1. **Should figures with no gap be read as having lost a leading zero, before one at the end?** The casualty is at 550 049, and the volunteer drops the northing's zero and types `55049`, as they might on a number pad with no space. It's taken as `55 049`: "You left a zero out of the easting", 470 m astray, with two retests. As `550 49` it would be 44.5 km, with four. At eight figures, `7050436` for 7050 0436 is 47 m in place of 39 km. The two splits are equally near the middle, and the shorter easting is taken.
2. **On paper, should dropped zeros still be caught when a tenth is misjudged too?** Their calls don't lend the romer, so the two can easily come together.
   - Plotting 004 963, a pin in 045 964 is "Miscounted", 4.1 km astray, and isn't held against dropped zeros.
   - Reading 054 844, `54 843` isn't marked. Control asks again, which gives the slip away.
   - In the same call, `54 845` puts rounding up on the board as well, though by eye it can't be told from a poor guess.
3. **Should a retest that's open in two tabs count twice?** Swapped halves was due, with two retests to pass and three calls before each. A call-out was started in each of two tabs, and both first calls were answered rightly. That cleared it, with no wait between. Practice guards against this, and other call-outs don't.
4. **May practice be interrupted?** The ticket asks for "a whole call-out" of one slip. With three other slips due, calls 6, 7 and 8 of a practice of dropped zeros were their retests, under the heading "Practising dropped zeros". Call 7, at 648 935, had no zero in it. Only the outcome says why.
5. **While plotting, should the keys go back to the map after a zoom button is clicked?** The arrow keys then don't move the pin, and Enter doesn't send it, though the help beside the map offers both. While reading, the keys do go back.
