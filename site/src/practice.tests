// Practising one slip, from the lesson.
import test_tabs { BrowserTab, css, role, wait }
import ./rules/saves { Saved }
import ./tabs { opened, save_board }
import ./volunteer {
  answer, answer_rightly, entries, go_on, halves, is_plotting, is_romer_out, metres_of, outcome,
  place_of, plus, practise,
}

with test_tabs

fn heading(tab: BrowserTab) -> Text { tab.texts(css("h1")).join("") }

fn note(tab: BrowserTab) -> Text { tab.texts(css(".recall-note")).join("") }

test "each example but that of misjudged tenths can be practised" {
  set_time_limit(120s)
  tab = opened(["Paper map"])
  for slip in ["Swapped halves", "Wrong corner", "Rounding up", "Dropped zeros"] {
    expect not tab.is_visible("Practise this slip")
    tab.click(css(".slips button", text: slip))
    tab.click("Practise this slip")
    expect heading(tab) == "Practising {slip.lower_ascii()}" and tab.is_visible("Call 1 of 10")
    tab.click("Stand down")
  }

  tab.click(css(".slips button", text: "Misjudged tenths"))
  expect tab.count(css(".cause")) == 1 and not tab.is_visible("Practise this slip")
}

test "practice is against the clock only if that was chosen" {
  is_timed = each(true, false)
  tab = opened(if is_timed { ["Four"] } else { ["Four", "Against the clock"] })
  practise(tab, "Rounding up")
  expect tab.count(role(:timer)) == (if is_timed { 1 } else { 0 })
  wait(31s)
  expect outcome(tab) == (if is_timed { "Too late" } else { "" })
}

test "dropped zeros are practised for ten calls, and ten more, until the volunteer stands down" {
  set_time_limit(240s)
  tab = opened(["Training grid", "Six"])
  practise(tab, "Dropped zeros")
  for round in 1..=2 {
    for number in 1..=10 {
      (east, north) = halves(tab)
      expect is_plotting(tab) == (number % 2 == 1) and east.size == 3
      expect east.starts_with("0") or north.starts_with("0")
      expect heading(tab) == "Practising dropped zeros"
      answer(tab, east, north)
      expect heading(tab) == "Practising dropped zeros" and note(tab) == ""
      go_on(tab, number)
    }

    expect outcome(tab) == "10 of 10 found" and entries(tab).is_empty()
    expect heading(tab) == "Practising dropped zeros"
    if round == 1 { tab.click("Go out again") }
  }

  for button in ["Stand down", "Start a call-out"] { tab.click(button) }
  expect heading(tab) == "Grid References Under Pressure"
  expect not tab.screen().lower_ascii().contains("practi")
}

test "at four figures, practice of dropped zeros is all reading" {
  set_time_limit(120s)
  tab = opened(["Four"])
  practise(tab, "Dropped zeros")
  for number in 1..=10 {
    expect not is_plotting(tab)
    answer_rightly(tab)
    go_on(tab, number)
  }

  expect outcome(tab) == "10 of 10 found"
}

test "a practised slip that's due is retested every other call, until it's cleared" {
  set_time_limit(120s)
  tab = opened(
    ["Six"],
    [Saved { slip: :swapped_halves, task: :read, metres: 60_000, owed: 4, wait: 0 }],
  )
  practise(tab, "Swapped halves")
  for number in 1..=10 {
    (east, north) = halves(tab)
    expect east != north and is_plotting(tab) == (number % 2 == 0)
    answer(tab, east, north)
    expect note(tab) == match number {
      1 | 3 | 5 => "That was a retest for swapped halves. {(7 - number) / 2} more to pass."
      7 => "That was a retest for swapped halves. You've cleared it."
      else => ""
    }

    expect entries(tab).is_empty() == (number >= 7)
    go_on(tab, number)
  }
}

test "a slip that's made in practice waits five calls for its retest, which clears it" {
  set_time_limit(120s)
  tab = opened(["Training grid", "Six"])
  practise(tab, "Rounding up")
  answer_rightly(tab)
  tab.click("Next call")
  (east, north) = halves(tab)
  is_east_nearer_next = place_of(tab, ".casualty").0 > metres_of("{east}5")
  if is_east_nearer_next {
    answer(tab, plus(east, 1), north)
  } else {
    answer(tab, east, plus(north, 1))
  }

  expect outcome(tab) == "82 m astray"
  for _ in 3..=7 {
    tab.click("Next call")
    answer_rightly(tab)
    expect entries(tab) == ["Rounding up 82 m 1 retest to pass"] and note(tab) == ""
  }

  tab.click("Next call")
  expect not is_plotting(tab)
  answer_rightly(tab)
  expect note(tab) == "That was a retest for rounding up. You've cleared it."
  expect entries(tab).is_empty()
}

test "practice of the wrong corner lends the romer at six figures, and other call-outs don't" {
  set_time_limit(240s)
  tab = opened(["Paper map", "Mixed"])
  practise(tab, "Wrong corner")
  for is_practice in [true, false] {
    for number in 1..=10 {
      (east, north) = halves(tab)
      expect east.size == (if number <= 2 { 2 } else { 3 })
      expect tab.is_visible("Romer") == (number > 2)
      expect (number, is_romer_out(tab)) == (number, is_practice and number > 2)
      answer(tab, east, north)
      go_on(tab, number)
    }

    expect outcome(tab) == "10 of 10 found"
    for button in ["Stand down", "Start a call-out"] { tab.click(button) }
  }
}

test "practice of rounding up lends the romer too, and that of the other two doesn't" {
  set_time_limit(120s)
  slip = each("Rounding up", "Swapped halves", "Dropped zeros")
  tab = opened(["Paper map", "Six"])
  practise(tab, slip)
  expect tab.is_visible("Romer") and is_romer_out(tab) == (slip == "Rounding up")
}

test "another slip that's made in practice goes on the board, alone" {
  set_time_limit(120s)
  tab = opened(["Six"])
  practise(tab, "Dropped zeros")
  for _ in 1..=9 {
    answer_rightly(tab)
    tab.click("Next call")
  }

  (east, north) = halves(tab)
  expect east != north
  answer(tab, north, east)
  expect tab.texts(css(".message strong")) == ["Swapped halves."]
  expect tab.texts(css(".board li b")) == ["Swapped halves"]
}

test "a retest that interrupts practice says why, and practice then goes on" {
  set_time_limit(120s)
  tab = opened(
    ["Four"],
    [Saved { slip: :rounded_up, task: :plot, metres: 150, owed: 2, wait: 0, passed_over: 4 }],
  )
  practise(tab, "Dropped zeros")
  for number in 1..=3 {
    expect is_plotting(tab) == (number == 2) and heading(tab) == "Practising dropped zeros"
    answer_rightly(tab)
    expect note(tab)
      == if number == 2 {
        "That was a retest for rounding up. 1 more to pass. It couldn't wait for the end of your practice."
      } else {
        ""
      }

    go_on(tab, number)
  }
}

test "a right answer clears nothing if another tab has made the practised slip again meanwhile" {
  zeros = Saved { slip: :dropped_zeros, task: :read, metres: 80, owed: 1, wait: 0 }
  tab = opened(["Four"], [zeros])
  practise(tab, "Dropped zeros")
  save_board(tab, [Saved { ..zeros, wait: 5 }], is_heard: each(true, false))
  answer_rightly(tab)
  expect outcome(tab) == "Found" and not tab.has_text(css(".notes"), "cleared")
  expect entries(tab) == ["Dropped zeros 80 m 1 retest to pass"]
}
