import test_tabs { css }
import ../rules/saves { due }
import ../tabs { asked_to_read, called_out, retested_on_paper }
import ../volunteer {
  answer, answer_rightly, halves, metres_of, outcome, place_of, plus, ruler, tap,
}

with test_tabs

test "swapped figures are traced, and measured to the middle of the square that they name" {
  tab = asked_to_read()
  (east, north) = halves(tab)
  casualty = place_of(tab, ".casualty")
  answer(tab, north, east)

  metres = (metres_of("{north}5") - casualty.0).hypot(metres_of("{east}5") - casualty.1)
  distance = "{(metres / 1000.0).to_fixed(1)} km"
  expect outcome(tab) == "{distance} astray"
  expect tab.is_visible(
    "The casualty was at {east} {north}, {(metres / 4000.0 * 60.0).round()} minutes away on foot."
  )
  expect tab.texts(css(".label.for-slip")) == ["Swapped halves {distance}"]
  expect tab.texts(css(".stop")) == ["{north} {east} What you sent", "{east} {north} The casualty"]
  expect tab.texts(css(".cause h4")) == ["Swapped halves {distance}"]
  expect tab.texts(css(".tests li")) == [
    "Swapped halves (made)",
    "Wrong corner (ruled out)",
    "Rounding up (ruled out)",
    "Dropped zeros (ruled out)",
  ]
}

test "two slips are undone in turn, the later one first" {
  tab = asked_to_read()
  (east, north) = halves(tab)
  answer(tab, north, plus(east, 1))
  expect tab.texts(css(".stop b"))
    == ["{north} {plus(east, 1)}", "{plus(east, 1)} {north}", "{east} {north}"]
  expect tab.texts(css(".cause h4"))[0].starts_with("Swapped halves")
  expect tab.count(css(".tests .is-made")) == 2
}

test "a miscount isn't blamed on a slip" {
  tab = asked_to_read()
  (east, north) = halves(tab)
  answer(tab, east, plus(north, 3))
  expect tab.is_visible("The easting is right, and the northing is 3 too high.")
  expect tab.texts(css(".message")) == ["Miscounted. The team searched too far north."]
  expect tab.count(css(".tests .is-made")) == 0
}

test "a right answer has nothing to work back from" {
  tab = asked_to_read()
  answer_rightly(tab)
  expect outcome(tab) == "Found" and tab.count(css(".inquiry")) == 0
}

test "a pin whose northing is right is only too far east, wherever it is in its square" {
  tab = called_out(["Four"], [due(:rounded_up, :plot)])
  (east, north) = halves(tab)
  (across, up) = (ruler(tab, "south"), ruler(tab, "west"))
  x = (metres_of(east) + 1020.0 - across.start) / across.span
  y = 1.0 - (metres_of(north) + each(20.0, 980.0) - up.start) / up.span
  tap(tab, x * 1000.0, y * 1000.0)
  tab.click("Send the team")
  expect tab.texts(css(".message")) == ["Rounding up. The team searched too far east."]
}

test "by eye, the wrong corner is only said to fit, and misjudged tenths goes on the board" {
  tab = retested_on_paper(:swapped_halves, :read)
  (east, north) = halves(tab)
  answer(tab, plus(east, 1), north)
  expect east[2..] != "9" and place_of(tab, ".casualty").0 - metres_of(east) < 50.0
  expect tab.texts(css(".message")) == ["Misjudged tenths. The team searched too far east."]
  expect tab.texts(css(".cause p:not(.hint)")) == [
    "The easting's tenth was given as {plus(east, 1)[2..]} and is {east[2..]}.",
    "The wrong corner would fit too, but without the romer it can't be told from a poor guess.",
  ]

  expect tab.texts(css(".tests li")) == [
    "Swapped halves (ruled out)",
    "Wrong corner (would fit too)",
    "Rounding up (ruled out)",
    "Dropped zeros (ruled out)",
    "Misjudged tenths (made)",
  ]

  expect tab.texts(css(".board li b")) == ["Misjudged tenths", "Swapped halves"]
}

test "a miscount on paper is none of five slips" {
  tab = retested_on_paper(:dropped_zeros, :read)
  (east, north) = halves(tab)
  answer(tab, east, plus(north, 20))
  expect tab.texts(css(".cause h4")) == ["None of the five slips leads there"]
}

test "a zero that's dropped after a swap is traced to its half of the right reference" {
  tab = called_out(["Six"], [due(:dropped_zeros, :read)])
  (east, north) = halves(tab)
  expect north.starts_with("0")
  answer(tab, north[1..], east)
  expect tab.texts(css(".cause p:not(.hint)"))
    == ["You left a zero out of the northing.", "You gave the distance north first."]
}
