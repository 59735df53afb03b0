// Brings slips back: the further one would have sent the team astray, the sooner and the oftener.
import json { Json }
import ./call { Call }
import ./marking { Leg, Verdict }
import ./question { Task }
import ./report { Opening, Report }
import ./slips { Slip }

pub type Owed = Int where 1 <= it <= 4
pub type Wait = Int where 0 <= it <= 5

// `owed` is how many right answers clear a slip, and `wait` how many calls come before each try.
pub table Gravity  | owed: Owed | wait: Wait {
  within_earshot   | 1          | 5
  wrong_gully      | 2          | 3
  wrong_hill       | 3          | 2
  another_district | 4          | 1
}

pub table gravity_of(metres: Size) -> Gravity {
  0..=99      => :within_earshot
  100..=999   => :wrong_gully
  1000..=9999 => :wrong_hill
  else        => :another_district
}

pub proof fn further_is_never_treated_more_lightly(near: Size, far: Size) {
  require near <= far
  claim gravity_of(far).owed >= gravity_of(near).owed
  claim gravity_of(far).wait <= gravity_of(near).wait
}

// This is the table in README.md.
pub proof fn each_tenfold_step_adds_a_retest(metres: Size) {
  spec band = [100, 1000, 10_000].count(edge => metres >= edge)
  claim gravity_of(metres).owed == band + 1 and gravity_of(metres).wait == [5, 3, 2, 1][band]
}

// `metres` is the furthest that the slip has sent the team since it was last cleared.
// `passed_over` counts the calls that have tested another while it was due.
pub data Recall { task: Task, metres: Size, owed: Owed, wait: Wait, passed_over: Size = 0 }

fn Recall.is_due(self) -> Bool { @wait == 0 }

// A slip that has been passed over this many times goes before any that went further.
const patience = 5

// Of the slips that are due, the one with the highest rank goes first.
fn Recall.rank(self) -> (Size, Size) {
  (if @passed_over >= patience { @passed_over } else { 0 }, @metres)
}

pub type Board { pub readonly recalls: Map<Slip, Recall> = Map() }
pub Board is Json

pub fn Board.new() -> Board { Board {} }

// Whether a slip has waited long enough, and the next call could test it.
pub spec fn Board.is_due_by_rule(self, slip: Slip, has_tenths: Bool) -> Bool {
  @recalls.get(slip)?.wait == some(0) and (slip != :misjudged_tenths or has_tenths)
}

pub fn Board.due_slips(self, has_tenths: Bool) -> List<Slip> {
  claim every slip: Slip { result.has(slip) == @is_due_by_rule(slip, has_tenths) }

  Slip.all.filter(slip => slip.is_in_play(has_tenths) and @recalls.get(slip)?.is_due() == true)
}

// The slip that the next call has to test, if any is due.
pub fn Board.first_due(self, has_tenths: Bool) -> Slip? {
  claim (result is none) == every slip: Slip { not @is_due_by_rule(slip, has_tenths) }

  // Of those that are due, one that has been passed over five times goes first, the most often
  // first. Otherwise, and between equals, it's the one that went furthest astray.
  claim if result is some(slip) {
    @recalls.get(slip) is some(chosen)
      and @is_due_by_rule(slip, has_tenths)
      and every rival, other in @recalls {
        not @is_due_by_rule(rival, has_tenths)
          or if max(chosen.passed_over, other.passed_over) >= 5
              and chosen.passed_over != other.passed_over {
                chosen.passed_over > other.passed_over
              } else {
                other.metres <= chosen.metres
              }
      }
  }

  due = @due_slips(has_tenths)
  @recalls.keys().filter(slip => due.has(slip)).max_by(slip => @recalls[slip].rank())
}

// The slip that the next call of a practice has to tempt. That's the practised one, unless putting
// off the slip that's due could leave one waiting for more than eight calls.
pub fn Board.next_in_practice(self, practised: Slip, has_tenths: Bool) -> Slip {
  spec is_overdue = any slip: Slip {
    @is_due_by_rule(slip, has_tenths) and @times_passed_over(slip) >= 5
  }

  spec are_four_waiting = every slip: Slip {
    slip == practised
      or @times_passed_over(slip) >= 4
      or (@times_passed_over(slip) == 3 and @recalls.get(practised)?.wait == some(1))
  }

  claim result
    == if is_overdue or are_four_waiting {
      @first_due(has_tenths) else practised
    } else {
      practised
    }

  // Practice is never interrupted for a slip that isn't due, or that has only just fallen due.
  claim result == practised
    or (@is_due_by_rule(result, has_tenths) and @times_passed_over(result) >= 3)

  first = @first_due(has_tenths) else return practised

  // Four slips can't all be retested in time if they all run out of patience together. A practised
  // slip that's about to fall due could put them off for one call more.
  limit = if @recalls.get(practised)?.wait == 1 { patience - 2 } else { patience - 1 }
  is_crowded = Slip.all.all(slip => slip == practised or @has_been_passed_over(slip, limit))
  if is_crowded or @has_been_passed_over(first, patience) { first } else { practised }
}

fn Board.has_been_passed_over(self, slip: Slip, times: Int) -> Bool {
  @recalls.get(slip) is some(recall) and recall.passed_over >= times
}

// A call is a retest if its slip is on the board. In practice, the slip also has to be due, both as
// the call opened and now.
pub spec fn Board.is_retest_by_rule(self, trap: Slip, opening: Opening) -> Bool {
  if opening.is_practice {
    opening.due.has(trap) and @recalls.get(trap)?.wait == some(0)
  } else {
    @recalls.has(trap)
  }
}

pub fn Board.is_retest(self, trap: Slip, opening: Opening) -> Bool {
  claim result == @is_retest_by_rule(trap, opening)

  recall = @recalls.get(trap) else return false
  not opening.is_practice or (opening.due.has(trap) and recall.is_due())
}

// Whether this call opens with the romer out, whatever was chosen. A retest of the tenths is a
// chance to learn it, and the other two, retested or practised, can only be told from a poor guess
// with it.
pub fn Board.lends_romer(self, call: Call, opening: Opening) -> Bool {
  call.question.has_tenths()
    and (@recalls.has(call.trap) or opening.is_practice)
    and call.trap is :misjudged_tenths | :rounded_up | :wrong_corner
}

pub fn Board.furthest_first(self) -> List<(Slip, Recall)> {
  @recalls.map((slip, recall) => (slip, recall)).sorted_by(((_, recall)) => -recall.metres)
}

// Takes account of one answered call, and returns whether that cleared the slip that it tested.
// Whether it was a retest is asked afresh, since the report may have been made from an older board.
pub fn Board.record(edit self, report: Report) -> ignorable Bool {
  spec call = report.call
  spec opening = report.opening
  spec verdict = report.verdict
  spec has_tenths = call.question.map == :paper and call.question.precision == :six
  spec is_retest = (old self).is_retest_by_rule(call.trap, opening)
  claim result
    == (is_retest and verdict is :found and (old @recalls).get(call.trap)?.owed == some(1))

  // Nothing but a right answer to a fair test of a slip does anything to clear it.
  claim every slip, before in old @recalls {
    (slip == call.trap and is_retest and verdict is :found)
      or (@recalls.get(slip) is some(after)
        and after.owed >= before.owed
        and after.metres >= before.metres)
  }

  // A right answer passes one retest, and a slip stays until it has none left.
  claim if is_retest and verdict is :found and (old @recalls).get(call.trap) is some(before) {
    (@recalls.get(call.trap)?.owed else 0) == before.owed - 1
  }

  // After a retest, the wait for the next is the one that the slip's distance asks.
  claim if is_retest and @recalls.get(call.trap) is some(recall) {
    recall.wait == gravity_of(recall.metres).wait
  }

  // Every call brings nearer the turns of the slips that it doesn't retest, unless they've just
  // been made again. But one that has no tenths to judge leaves misjudged tenths just as it was.
  claim every slip, before in old @recalls {
    (slip == call.trap and is_retest)
      or is_blamed(slip, verdict)
      or if slip == :misjudged_tenths and not has_tenths {
        @recalls.get(slip) == some(before)
      } else {
        @recalls.get(slip)?.wait == some(max(before.wait - 1, 0))
      }
  }

  // Each slip that's made will come back at least as soon and as often as its distance asks.
  claim if verdict is :missed(miss) {
    every leg in miss.legs {
      @recalls.get(leg.slip) is some(recall)
        and recall.metres >= leg.metres()
        and recall.owed >= gravity_of(leg.metres()).owed
        and recall.wait <= gravity_of(leg.metres()).wait
    }
  }

  // Nobody is given a slip that they didn't make, or more to do for an old one.
  claim every slip, after in @recalls {
    is_blamed(slip, verdict)
      or ((old @recalls).get(slip) is some(before)
        and after.owed <= before.owed
        and after.metres == before.metres
        and after.task == before.task)
  }

  // A slip that's made starts over, in this call's task, at the furthest that it has sent the team.
  claim if verdict is :missed(miss) {
    every slip, after in @recalls {
      if is_blamed(slip, verdict) {
        starts_over(slip, (old @recalls).get(slip), after, call.question.task, miss.legs)
      }
    }
  }

  // A count starts again when its slip is retested or made. It grows if the slip was passed over,
  // unless another tab has given it a new wait since.
  claim every slip, after in @recalls {
    if (slip == call.trap and is_retest) or is_blamed(slip, verdict) {
      after.passed_over == 0
    } else {
      (old @recalls).get(slip) is some(before)
        and after.passed_over
          == if opening.due.has(slip) and (old self).is_due_by_rule(slip, has_tenths) {
            one_more(before.passed_over)
          } else {
            before.passed_over
          }
    }
  }

  // No slip is left waiting for ever. See `every_slip_gets_its_turn`.
  claim if (old self).is_fair() and (old self).would_open(call.trap, opening, has_tenths) {
    @is_fair()
  }

  spec at_first = self
  (trap, question) = (report.call.trap, report.call.question)
  was_retest = @is_retest(trap, report.opening)
  @note_call(report.opening.due, question.has_tenths())
  if was_retest { @note_retest(trap, is_passed: report.verdict is :found) }
  spec tested = @recalls
  prove every slip, after in tested {
    if slip == call.trap and is_retest {
      after.passed_over == 0
    } else {
      at_first.recalls.get(slip) is some(before)
        and after == before.after_call(slip, opening.due, has_tenths)
    }
  }

  if report.verdict is :missed(miss) {
    for at, leg in miss.legs {
      invariant every slip: Slip {
        if miss.legs[..at].any(done => done.slip == slip) {
          @recalls.get(slip) is some(after)
            and starts_over(slip, tested.get(slip), after, call.question.task, miss.legs[..at])
        } else {
          @recalls.get(slip) == tested.get(slip)
        }
      }

      @note_slip(leg.slip, question.task, leg.metres())
    }
  }

  prove every slip, after in @recalls {
    if is_blamed(slip, verdict) { after.passed_over == 0 } else { tested.get(slip) == some(after) }
  }

  prove every slip, before in at_first.recalls {
    (slip == call.trap and is_retest)
      or is_blamed(slip, verdict)
      or @recalls.get(slip) == some(before.after_call(slip, opening.due, has_tenths))
  }

  prove if at_first.is_fair() and at_first.would_open(call.trap, opening, has_tenths) {
    @is_fair()
  } by {
    stays_fair(at_first, self, call.trap, opening, has_tenths)
  }

  was_retest and not @recalls.has(trap)
}

// Counts of nought are fair, and `record` keeps them so while calls are answered one at a time. So
// no slip is passed over more than seven times, and one that's due is retested within eight of the
// calls that could test it.
pub proof fn every_slip_gets_its_turn(board: Board) {
  claim if every slip: Slip { board.times_passed_over(slip) == 0 } { board.is_fair() }
  claim if board.is_fair() {
    every slip: Slip { board.times_passed_over(slip) <= 7 }
  }
}

// Whether this board would open a call that tests `trap`, in this way.
pub spec fn Board.would_open(self, trap: Slip, opening: Opening, has_tenths: Bool) -> Bool {
  is_next = if opening.is_practice {
    trap != :misjudged_tenths and @next_in_practice(trap, has_tenths) == trap
  } else {
    @first_due(has_tenths) is none or @first_due(has_tenths) == some(trap)
  }

  is_next and every slip: Slip { opening.due.has(slip) == @is_due_by_rule(slip, has_tenths) }
}

proof fn stays_fair(before: Board, after: Board, trap: Slip, opening: Opening, has_tenths: Bool) {
  require before.is_fair() and before.would_open(trap, opening, has_tenths)
  require not after.is_due_by_rule(trap, true)
    or (opening.is_practice and before.recalls.get(trap)?.wait == some(1))
  require every slip, recall in after.recalls {
    recall.passed_over == 0
      or (slip == :misjudged_tenths and not has_tenths and before.recalls.get(slip) == some(recall))
      or (recall.wait == 0
        and slip != trap
        and opening.due.has(slip)
        and recall.passed_over == before.times_passed_over(slip) + 1)
  }

  claim after.is_fair()
}

// Whether each slip that's overdue has time to wait for all of those that might go before it. While
// four are about to be overdue together, the fifth isn't due, so it can't keep them all waiting.
pub spec fn Board.is_fair(self) -> Bool {
  (Slip.all.count(slip => @times_passed_over(slip) >= 4) < 4
      or (any slip: Slip { not @is_due_by_rule(slip, true) }))
    and every slip, recall in @recalls {
      ahead =
        Slip.all.count(other => other != slip and @times_passed_over(other) >= recall.passed_over)
      (recall.wait == 0 or recall.passed_over == 0)
        and (recall.passed_over < 5 or recall.passed_over + ahead <= 7)
    }
}

pub spec fn Board.times_passed_over(self, slip: Slip) -> Int {
  @recalls.get(slip)?.passed_over else 0
}

// Only a save that was edited could have a count that's too large to add to.
fn one_more(count: Size) -> Size { Size.of(count + 1) else count }

spec fn is_blamed(slip: Slip, verdict: Verdict) -> Bool {
  verdict is :missed(miss) and miss.legs.any(leg => leg.slip == slip)
}

spec fn starts_over(slip: Slip, before: Recall?, after: Recall, task: Task, legs: [Leg]) -> Bool {
  after.task == task
    and after.passed_over == 0
    and after.wait == gravity_of(after.metres).wait
    and after.owed == max(gravity_of(after.metres).owed, before?.owed else 1)
    and (before?.metres == some(after.metres)
      or any leg in legs { leg.slip == slip and leg.metres() == after.metres })
}

fn Board.note_call(edit self, due: [Slip], has_tenths: Bool) {
  claim every slip: Slip {
    @recalls.get(slip)
      == (old @recalls).get(slip).map(before => before.after_call(slip, due, has_tenths))
  }

  for slip, edit recall in @recalls {
    invariant every other: Slip {
      @recalls.get(other)
        == if _rest.has(other) {
          (old @recalls).get(other)
        } else {
          (old @recalls).get(other).map(before => before.after_call(other, due, has_tenths))
        }
    }

    recall = recall.after_call(slip, due, has_tenths)
  }
}

fn Recall.after_call(self, slip: Slip, due: [Slip], has_tenths: Bool) -> Recall {
  if not slip.is_in_play(has_tenths) { return self }
  count = if due.has(slip) and @is_due() { one_more(@passed_over) } else { @passed_over }
  Recall { ..self, wait: max(@wait - 1, 0), passed_over: count }
}

fn Board.note_retest(edit self, slip: Slip, is_passed: Bool) {
  recall = @recalls.get(slip) else return
  owed = if is_passed { recall.owed - 1 } else { recall.owed }
  if owed == 0 {
    _ = @recalls.swap_remove(slip)
  } else {
    @recalls[slip] = Recall { ..recall, owed, wait: gravity_of(recall.metres).wait, passed_over: 0 }
  }
}

fn Board.note_slip(edit self, slip: Slip, task: Task, astray: Size) {
  metres = max(astray, @recalls.get(slip)?.metres else 0)
  gravity = gravity_of(metres)
  owed = max(gravity.owed, @recalls.get(slip)?.owed else 1)
  @recalls[slip] = Recall { task, metres, owed, wait: gravity.wait, passed_over: 0 }
}
