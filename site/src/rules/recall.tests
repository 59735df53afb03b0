import random
import ./dealing { deal }
import ./grid { Point, reference }
import ./marking { Miss }

fn call_testing(trap: Slip) -> Call {
  var dice = random.new(1)
  deal(trap, :read, :six, edit dice, :training)
}

// A miss in which this slip sent the team so far.
pub fn slipped(slip: Slip, metres: grid.Metres) -> Verdict {
  (from, to) = (Point { east: 0, north: 0 }, Point { east: metres, north: 0 })
  made = reference("00 00")
  :missed(Miss { made, team: to, metres, legs: [Leg { slip, meant: made, made, from, to }] })
}

// The report of a call that isn't practice. The board decides for itself whether it's a retest.
pub fn closed(call: Call, verdict: Verdict, due: List<Slip> = []) -> Report {
  opening = Opening { is_practice: false, due }
  Report { call, opening, is_retest: false, answer: none, verdict }
}

// The report of a call that practised swapped halves.
fn practised(verdict: Verdict, was_due: Bool) -> Report {
  opening = Opening { is_practice: true, due: if was_due { [:swapped_halves] } else { [] } }
  Report { ..closed(call_testing(:swapped_halves), verdict), opening }
}

// Answers sixteen calls rightly, and gives the initial of each slip that came back, or a dot.
fn returns(take board: Board) -> Text {
  var pattern = ""
  for _ in 0..16 {
    due = board.first_due(has_tenths: false)
    pattern.add(due?.name[..1] else ".")
    trap = due else :dropped_zeros
    board.record(closed(call_testing(trap), :found, due: board.due_slips(has_tenths: false)))
  }

  pattern
}

fn after_swapping(metres: grid.Metres) -> Board {
  var board = Board()
  board.record(closed(call_testing(:wrong_corner), slipped(:swapped_halves, metres)))
  board
}

expect returns(Board()) == "................"
expect returns(after_swapping(each(1, 99))) == ".....s.........."
expect returns(after_swapping(each(100, 999))) == "...s...s........"
expect returns(after_swapping(each(1000, 9999))) == "..s..s..s......."
expect returns(after_swapping(each(10_000, 99_999))) == ".s.s.s.s........"

test "when two are due together, the one that went further goes first" {
  var board = after_swapping(500)
  board.record(closed(call_testing(:wrong_corner), slipped(:rounded_up, 2000)))
  expect returns(board) == "..rs.r.sr......."
}

test "making a slip again starts it over, at the worse of the two distances" {
  var board = after_swapping(2000)
  board.record(closed(call_testing(:swapped_halves), :found))
  expect board.recalls.get(:swapped_halves)?.owed == 2
  board.record(closed(call_testing(:swapped_halves), slipped(:swapped_halves, 150)))
  expect board.recalls.get(:swapped_halves)
    == Recall { task: :read, metres: 2000, owed: 3, wait: 2 }
}

test "a slip comes back in the task that it was last made in" {
  (first, last) = each((Task.plot, Task.read), (Task.read, Task.plot))
  var dice = random.new(1), board = Board()
  board.record(
    closed(deal(:swapped_halves, first, :six, edit dice, :training), slipped(:swapped_halves, 2000))
  )
  board.record(
    closed(deal(:wrong_corner, last, :six, edit dice, :training), slipped(:swapped_halves, 150))
  )
  expect board.recalls.get(:swapped_halves)?.task == last

  // A retest in the other task doesn't change that, unless the slip is made in it.
  board.record(closed(deal(:swapped_halves, first, :six, edit dice, :training), :found))
  expect board.recalls.get(:swapped_halves)?.task == last
}

test "a test that goes unanswered is still owed, after another wait" {
  var board = after_swapping(20_000)
  board.record(closed(call_testing(:dropped_zeros), :found))
  board.record(closed(call_testing(:swapped_halves), :unanswered))
  expect returns(board) == ".s.s.s.s........"
}

test "a count grows even if the call is lost, and starts again when the slip is tested or made" {
  var board = after_swapping(20_000)
  for count in [0, 1, 2] {
    board.record(
      closed(call_testing(:rounded_up), :unanswered, due: board.due_slips(has_tenths: false))
    )
    expect board.recalls.get(:swapped_halves)?.passed_over == count
  }

  (trap, verdict) = each(
    (Slip.swapped_halves, Verdict.found),
    (Slip.swapped_halves, Verdict.unanswered),
    (Slip.rounded_up, slipped(:swapped_halves, 50)),
  )
  board.record(closed(call_testing(trap), verdict, due: board.due_slips(has_tenths: false)))
  expect board.recalls.get(:swapped_halves)?.passed_over == 0
}

test "a board reads back from storage" (board: Board) {
  expect json.try_decode<Board>(json.encode(board)) == board
}

test "practice while a slip is waiting only shortens its wait, however it's answered" {
  var board = after_swapping(80)
  verdict = each(Verdict.found, Verdict.unanswered, slipped(:rounded_up, 50))
  for wait in reverse 0..5 {
    expect not board.record(practised(verdict, was_due: false))
    expect board.recalls.get(:swapped_halves) == Recall { task: :read, metres: 80, owed: 1, wait }
  }

  expect board.record(practised(:found, was_due: true))
  expect not board.recalls.has(:swapped_halves)
}

test "a slip that's made in practice starts over" {
  var board = after_swapping(2000)
  board.record(practised(slipped(:swapped_halves, 150), was_due: false))
  expect board == after_swapping(2000)
}

test "practice passes no retest if another tab changed whether the slip is due" {
  var board = after_swapping(20_000)
  was_due = each(true, false)
  if not was_due { board.record(closed(call_testing(:rounded_up), :found)) }
  expect (board.first_due(has_tenths: false) is none) == was_due
  board.record(practised(:found, was_due))
  expect board.recalls.get(:swapped_halves)?.owed == 4
    and board.first_due(has_tenths: false) == Slip.swapped_halves
}
