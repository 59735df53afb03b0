import test_tabs { BrowserTab, css, wait }
import ../tabs { called_out }
import ../volunteer { answer, answer_rightly, go_on, halves, metres_of, outcome, place_of, plus }

with test_tabs

fn kilometres(metres: F64) -> Text { "{(metres / 1000.0).to_fixed(1)} km" }

// Sends these halves for a call that's being read, and gives how far astray that is by the margins.
fn miss_with(tab: BrowserTab, east: Str, north: Str) -> F64 {
  casualty = place_of(tab, ".casualty")
  answer(tab, east, north)
  (metres_of("{east}5") - casualty.0).hypot(metres_of("{north}5") - casualty.1)
}

test "the debrief adds up the call-out, and opens on its worst miss" {
  set_time_limit(120s)
  tab = called_out(["Four"])
  var log = List<Text>(), references = List<Text>(), swapped = 0.0, miscounted = 0.0
  for number in 1..=10 {
    (east, north) = halves(tab)
    references.push("{east} {north}")
    ending = if number == 2 {
      miscounted = miss_with(tab, east, plus(north, 2))
      "Miscounted {kilometres(miscounted)}"
    } else if number == 3 {
      wait(31s)
      "Too late"
    } else if number == 10 {
      swapped = miss_with(tab, north, east)
      "Swapped halves {kilometres(swapped)}"
    } else {
      answer_rightly(tab)
      "Found"
    }

    log.push("{number} {east} {north} {ending}")
    go_on(tab, number)
  }

  wait(1s)
  expect outcome(tab) == "7 of 10 found" and tab.texts(css(".log tbody tr")) == log
  expect tab.texts(css(".message")) == [
    "The team was sent {kilometres(swapped + miscounted)} astray in all. Your costliest slip was swapped halves.",
  ]

  expect swapped > miscounted
    and tab.texts(css(".label.for-casualty")) == ["Casualty {references[9]}"]

  expect tab.texts(css(".log .is-missed")) == ["Miscounted", "Swapped halves"]

  // Sorting the log mustn't change which call a row stands for.
  tab.click("Astray")
  tab.click("Show call 2, at {references[1]}")
  wait(1s)
  expect tab.texts(css(".label.for-casualty")) == ["Casualty {references[1]}"]
  expect tab.is_visible("The easting is right, and the northing is 2 too high.")

  tab.click("Go out again")
  expect tab.is_visible("Call 1 of 10") and tab.count(css(".log")) == 0
}

test "a call-out in which nothing is answered has a debrief too" {
  set_time_limit(120s)
  tab = called_out(["Four"])
  for number in 1..=10 {
    wait(31s)
    go_on(tab, number)
  }

  expect outcome(tab) == "0 of 10 found"
  expect tab.is_visible("Nobody was sent astray, but not every call was in time.")
}

test "ten found wastes no step, and a miscount alone has no costliest slip" {
  set_time_limit(120s)
  (is_miscounted, summary) = each(
    (false, "Everyone's off the hill, and not a step was wasted."),
    (true, "The team was sent 2.8 km astray in all."),
  )

  tab = called_out(["Four"])
  for number in 1..=10 {
    (east, north) = halves(tab)
    if is_miscounted and number == 2 {
      // The casualty is 200 m off the middle of its square, so three squares that way is 2.8 km.
      is_north_of_middle = place_of(tab, ".casualty").1 > metres_of("{north}5")
      answer(tab, east, plus(north, if is_north_of_middle { 3 } else { -3 }))
    } else {
      answer(tab, east, north)
    }

    go_on(tab, number)
  }

  expect tab.texts(css(".message")) == [summary]
}
