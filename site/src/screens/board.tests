import test_tabs { css }
import ../rules/saves { Saved }
import ../tabs { asked_to_read, called_out, opened, save_board }
import ../volunteer { answer, answer_rightly, entries, halves, is_plotting, outcome, plus }

with test_tabs

test "a slip of some kilometres is back every third call, until it has been got right three times" {
  set_time_limit(120s)
  tab = asked_to_read()
  (east, north) = halves(tab)
  answer(tab, north, east)
  distance = outcome(tab).replace(" astray", "")
  expect 1.0 <= (distance.replace(" km", "").to_float() else 0.0) < 10.0
  expect entries(tab) == ["Swapped halves {distance} 3 retests to pass"]

  var notes = List<Text>()
  for _ in 3..=8 {
    tab.click("Next call")
    answer_rightly(tab)
    notes.push(
      tab.texts(css(".recall-note")).join("").replace("That was a retest for swapped halves. ", "")
    )
  }

  expect notes == ["", "", "2 more to pass.", "", "", "1 more to pass."]
  tab.reload()
  expect entries(tab) == ["Swapped halves {distance} 1 retest to pass"]
}

test "the slip that went furthest is listed first, and tested first" {
  tab = opened(board: [
    Saved { slip: :rounded_up, task: :read, metres: 80, owed: 1, wait: 0 },
    Saved { slip: :dropped_zeros, task: :read, metres: 61_000, owed: 1, wait: 0 },
  ])
  expect entries(tab)
    == ["Dropped zeros 61.0 km 1 retest to pass", "Rounding up 80 m 1 retest to pass"]

  expect (tab.attribute(css(".board li:first-child i"), "style") else "").contains("96%")
  expect (tab.attribute(css(".board li:last-child i"), "style") else "").contains("38%")

  tab.click("Start a call-out")
  answer_rightly(tab)
  expect tab.texts(css(".recall-note"))
    == ["That was a retest for dropped zeros. You've cleared it."]
  expect entries(tab) == ["Rounding up 80 m 1 retest to pass"]
}

test "dropping the zeros again puts the slip back to the start" {
  tab = called_out(board: [
    Saved { slip: :dropped_zeros, task: :read, metres: 99_000, owed: 1, wait: 0 },
  ])
  (east, north) = halves(tab)
  answer(tab, east.trim_prefix("0"), north.trim_prefix("0"))
  expect tab.texts(css(".recall-note"))
    == ["That was a retest for dropped zeros. It'll be back again."]
  expect entries(tab) == ["Dropped zeros 99.0 km 4 retests to pass"]
}

test "a slip that's made in one tab is kept when another tab answers" {
  set_time_limit(120s)
  first = asked_to_read()
  second = asked_to_read()
  (east, north) = halves(first)
  answer(first, north, east)
  answer_rightly(second)
  expect entries(first).size == 1 and entries(second) == entries(first)
}

test "a damaged save doesn't stop the drill" {
  tab = opened(board: [Saved { slip: :rounded_up, task: :read, metres: 80, owed: 0, wait: 77 }])
  expect entries(tab).is_empty()
  tab.click("Start a call-out")
  answer_rightly(tab)
  expect outcome(tab) == "Found"
}

test "damaged choices are put back to the usual ones, and the board is kept" {
  tab = opened(board: [
    Saved { slip: :swapped_halves, task: :read, metres: 60_000, owed: 4, wait: 0 },
  ])
  tab.store(:local, "settings", `{"level":{"only":"ten"},"is_timed":false,"map":"paper"}`)
  tab.reload()
  expect tab.texts(css(".setup [aria-pressed=true]")) == ["Training grid", "Mixed"]
  expect tab.is_checked("Against the clock")
  expect entries(tab) == ["Swapped halves 60.0 km 4 retests to pass"]
}

test "slips can be forgotten on the first screen, and not during a call" {
  tab = opened(board: [Saved { slip: :rounded_up, task: :read, metres: 80, owed: 1, wait: 3 }])
  expect tab.is_visible("Forget these slips")
  tab.click("Start a call-out")
  expect entries(tab).size == 1 and not tab.is_visible("Forget these slips")
}

test "slips are forgotten only once that's confirmed" {
  tab = opened(board: [Saved { slip: :rounded_up, task: :read, metres: 80, owed: 1, wait: 3 }])
  tab.click("Forget these slips")
  tab.press("escape")
  expect entries(tab).size == 1
  tab.click("Forget these slips")
  tab.click("Forget them")
  tab.reload()
  expect entries(tab).is_empty()
}

test "a slip still comes back when it can't be saved" {
  set_time_limit(120s)
  tab = asked_to_read()
  tab.set_storage_full(true)
  (east, north) = halves(tab)
  answer(tab, north, east)
  for _ in 3..=5 {
    tab.click("Next call")
    answer_rightly(tab)
  }

  expect tab.texts(css(".recall-note")) == ["That was a retest for swapped halves. 2 more to pass."]
}

test "a failed retest isn't called cleared when another tab forgets the slips" {
  tab = called_out(board: [
    Saved { slip: :swapped_halves, task: :read, metres: 80, owed: 1, wait: 0 },
  ])
  (east, north) = halves(tab)
  answer(tab, east, plus(north, 2))
  expect tab.has_text(css(".recall-note"), "It'll be back again.")

  other = opened()
  other.click("Forget these slips")
  other.click("Forget them")
  expect entries(tab).is_empty()
  expect tab.texts(css(".recall-note"))
    == ["That was a retest for swapped halves. It's no longer coming back."]
}

// A board with swapped halves due. With nothing owed, the slip is gone.
fn owing(owed: Int) -> List<Saved> {
  if owed == 0 {
    []
  } else {
    [Saved { slip: :swapped_halves, task: :read, metres: 500, owed, wait: 0 }]
  }
}

test "only an answer that passes the last retest is said to clear it, whatever other tabs do" {
  set_time_limit(120s)
  (is_right, is_heard) = (each(true, false), each(true, false))
  tab = opened()
  for owed in [0, 1, 2] {
    // The call opens with the other number of retests left, so the page can't go by that.
    save_board(tab, owing(if owed == 1 { 2 } else { 1 }))
    tab.click("Start a call-out")
    (east, north) = halves(tab)
    save_board(tab, owing(owed), is_heard: is_heard)
    answer(tab, east, if is_right { north } else { plus(north, 2) })

    is_cleared = is_right and owed == 1
    expect (owed, tab.has_text(css(".notes"), "cleared")) == (owed, is_cleared)
    save_board(tab, [])
    expect (owed, tab.has_text(css(".notes"), "cleared")) == (owed, is_cleared)
    tab.click("Stand down")
  }
}

test "a slip's count lasts through a reload, and a call that's abandoned doesn't add to it" {
  set_time_limit(120s)
  tab = opened(board: [
    Saved { slip: :swapped_halves, task: :read, metres: 60_000, owed: 4, wait: 0 },
    Saved { slip: :dropped_zeros, task: :read, metres: 40_000, owed: 4, wait: 1 },
    Saved { slip: :rounded_up, task: :plot, metres: 150, owed: 2, wait: 0 },
  ])

  var tested = List<Text>()
  for _ in 0..2 {
    tab.click("Start a call-out")
    for _ in 0..3 {
      (east, north) = halves(tab)
      if is_plotting(tab) {
        answer(tab, east, north)
      } else if tested.size % 2 == 0 {
        answer(tab, north, east)
      } else {
        answer(tab, east.trim_prefix("0"), north.trim_prefix("0"))
      }

      tested.push(tab.texts(css(".recall-note b")).join(""))
      tab.click("Next call")
    }

    tab.reload()
  }

  expect tested.join(", ")
    == "swapped halves, dropped zeros, swapped halves, dropped zeros, swapped halves, rounding up"
}

test "the board says that misjudged tenths only comes back on paper, at six figures" {
  tab = opened(board: [
    Saved { slip: :misjudged_tenths, task: :read, metres: 122, owed: 2, wait: 0 },
  ])
  entry = "Misjudged tenths 122 m 2 retests to pass Comes back only on paper, at six figures."
  expect entries(tab) == [entry]
  tab.click("Six")
  tab.click("Start a call-out")
  answer_rightly(tab)
  expect tab.count(css(".recall-note")) == 0 and entries(tab) == [entry]

  tab.click("Stand down")
  tab.click("Paper map")
  tab.click("Start a call-out")
  answer_rightly(tab)
  expect tab.texts(css(".recall-note"))
    == ["That was a retest for misjudged tenths. 1 more to pass."]
}
