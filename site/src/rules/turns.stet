// The proof that every slip gets its turn. None of this runs.
import ./recall { Board }
import ./recording
import ./report { Opening, Report }
import ./slips { Slip }

// Counts of nought are fair, and they stay so while calls are answered one at a time. So no slip is
// passed over more than seven times, and one that's due is retested within eight of the calls that
// could test it.
pub proof fn every_slip_gets_its_turn(board: Board) {
  claim if every slip: Slip { board.times_passed_over(slip) == 0 } { is_fair(board) }
  claim if is_fair(board) {
    every slip: Slip { board.times_passed_over(slip) <= 7 }
  }
}

// A board that's fair is still fair once it has recorded the call that it would open next.
pub proof fn recording_keeps_it_fair(board: Board, report: Report) {
  spec trap = report.call.trap
  spec has_tenths = recording.has_tenths(report)
  spec after = recorded(board, report)

  require is_fair(board) and would_open(board, trap, report.opening, has_tenths)

  claim is_fair(after)

  // So a count always has room to grow.
  prove every slip: Slip { board.times_passed_over(slip) <= 7 }
  stays_fair(board, after, trap, report.opening, has_tenths)
}

// A claim can't call a function that edits its argument, so this one edits a copy.
fn recorded(board: Board, report: Report) -> Board {
  var after = board
  after.record(report)
  after
}

// Whether each slip that's overdue has time to wait for all of those that might go before it. While
// four are about to be overdue together, the fifth isn't due, so it can't keep them all waiting.
pub spec fn is_fair(board: Board) -> Bool {
  (Slip.all.count(slip => board.times_passed_over(slip) >= 4) < 4
      or (any slip: Slip { not board.is_due_by_rule(slip, true) }))
    and (every _, recall in board.recalls { recall.wait == 0 or recall.passed_over == 0 })
    and every slip: Slip { has_time(board, slip) }
}

spec fn has_time(board: Board, slip: Slip) -> Bool {
  times = board.times_passed_over(slip)
  ahead = Slip.all.count(other => other != slip and board.times_passed_over(other) >= times)
  times < 5 or times + ahead <= 7
}

// Whether this board would open a call that tests `trap`, in this way. `CallOut.open_next` claims
// that of every call.
pub spec fn would_open(board: Board, trap: Slip, opening: Opening, has_tenths: Bool) -> Bool {
  is_next = if opening.is_practice {
    trap != :misjudged_tenths and board.next_in_practice(trap, has_tenths) == trap
  } else {
    board.first_due(has_tenths) is none or board.first_due(has_tenths) == some(trap)
  }

  is_next and every slip: Slip {
    opening.due.has(slip) == board.is_due_by_rule(slip, has_tenths)
  }
}

proof fn stays_fair(before: Board, after: Board, trap: Slip, opening: Opening, has_tenths: Bool) {
  require is_fair(before) and would_open(before, trap, opening, has_tenths)
  require not after.is_due_by_rule(trap, true)
    or (opening.is_practice and before.recalls.get(trap)?.wait == some(1))
  require every slip, recall in after.recalls {
    recall.passed_over == 0
      or (slip == :misjudged_tenths and not has_tenths and before.recalls.get(slip) == some(recall))
      or (recall.wait == 0
        and slip != trap
        and opening.due.has(slip)
        and recall.passed_over == before.times_passed_over(slip) + 1)
  }

  claim is_fair(after)

  // A call only passes over an overdue slip for one that has been passed over at least as often.
  prove every slip: Slip {
    if before.is_due_by_rule(slip, has_tenths) and before.times_passed_over(slip) >= 5 {
      before.times_passed_over(trap) >= before.times_passed_over(slip)
    }
  }

  prove every slip: Slip { has_time(after, slip) } by { cases slip }
}
