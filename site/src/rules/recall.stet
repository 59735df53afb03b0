// Brings slips back: the further one would have sent the team astray, the sooner and the oftener.
import json { Json }
import ./call { Call }
import ./marking { Leg, Verdict }
import ./question { Task }
import ./recording
import ./report { Opening, Report }
import ./slips { GridSlip, Slip, grid_slips }

pub type Owed = Int where 1 <= it <= 4
pub type Wait = Int where 0 <= it <= 5

// `owed` is how many right answers clear a slip, and `wait` how many calls come before each try.
pub table Gravity  | owed: Owed | wait: Wait {
  within_earshot   | 1          | 5
  wrong_gully      | 2          | 3
  wrong_hill       | 3          | 2
  another_district | 4          | 1
}

pub table gravity_of(metres: Size) -> Gravity {
  0..=99      => :within_earshot
  100..=999   => :wrong_gully
  1000..=9999 => :wrong_hill
  else        => :another_district
}

pub proof fn further_is_never_treated_more_lightly(near: Size, far: Size) {
  require near <= far
  claim gravity_of(far).owed >= gravity_of(near).owed
  claim gravity_of(far).wait <= gravity_of(near).wait
}

// This is the table in README.md.
pub proof fn each_tenfold_step_adds_a_retest(metres: Size) {
  spec band = [100, 1000, 10_000].count(edge => metres >= edge)
  claim gravity_of(metres).owed == band + 1 and gravity_of(metres).wait == [5, 3, 2, 1][band]
}

// `metres` is the furthest that the slip has sent the team since it was last cleared.
// `passed_over` counts the calls that have tested another while it was due.
pub data Recall { task: Task, metres: Size, owed: Owed, wait: Wait, passed_over: Size = 0 }

fn Recall.is_due(self) -> Bool { @wait == 0 }

// A slip that has been passed over this many times goes before any that went further.
const patience = 5

// Of the slips that are due, the one with the highest rank goes first.
fn Recall.rank(self) -> (Size, Size) {
  (if @passed_over >= patience { @passed_over } else { 0 }, @metres)
}

pub type Board { pub readonly recalls: Map<Slip, Recall> = Map() }
pub Board is Json

pub fn Board.new() -> Board { Board {} }

// Whether a slip has waited long enough, and the next call could test it.
pub spec fn Board.is_due_by_rule(self, slip: Slip, has_tenths: Bool) -> Bool {
  @recalls.get(slip)?.wait == some(0) and (slip != :misjudged_tenths or has_tenths)
}

pub fn Board.due_slips(self, has_tenths: Bool) -> List<Slip> {
  claim every slip: Slip { result.has(slip) == @is_due_by_rule(slip, has_tenths) }

  Slip.all.filter(slip => slip.is_in_play(has_tenths) and @recalls.get(slip)?.is_due() == true)
}

// The slip that the next call has to test, if any is due.
pub fn Board.first_due(self, has_tenths: Bool) -> Slip? {
  claim (result is none) == every slip: Slip { not @is_due_by_rule(slip, has_tenths) }

  // Of those that are due, one that has been passed over five times goes first, the most often
  // first. Otherwise, and between equals, it's the one that went furthest astray.
  claim if result is some(slip) {
    @recalls.get(slip) is some(chosen)
      and @is_due_by_rule(slip, has_tenths)
      and every rival, other in @recalls {
        not @is_due_by_rule(rival, has_tenths)
          or if max(chosen.passed_over, other.passed_over) >= 5
              and chosen.passed_over != other.passed_over {
                chosen.passed_over > other.passed_over
              } else {
                other.metres <= chosen.metres
              }
      }
  }

  var first: (Slip, Recall)? = none
  for slip, recall in @recalls {
    invariant if first is some((chosen, best)) {
      @recalls.get(chosen) == some(best) and @is_due_by_rule(chosen, has_tenths)
    }

    invariant every rival, other in @recalls {
      _rest.has(rival)
        or not @is_due_by_rule(rival, has_tenths)
        or (first is some((_, best)) and best.rank() >= other.rank())
    }

    if not recall.is_due() or not slip.is_in_play(has_tenths) { continue }
    if first is some((_, best)) and best.rank() >= recall.rank() { continue }
    first = (slip, recall)
  }

  first?.0
}

// The slip that the next call of a practice has to tempt. That's the practised one, unless putting
// off the slip that's due could leave one waiting for more than eight calls.
pub fn Board.next_in_practice(self, practised: Slip, has_tenths: Bool) -> Slip {
  spec is_overdue = any slip: Slip {
    @is_due_by_rule(slip, has_tenths) and @times_passed_over(slip) >= 5
  }

  spec are_four_waiting = every slip: Slip {
    slip == practised
      or @times_passed_over(slip) >= 4
      or (@times_passed_over(slip) == 3 and @recalls.get(practised)?.wait == some(1))
  }

  claim result
    == if is_overdue or are_four_waiting {
      @first_due(has_tenths) else practised
    } else {
      practised
    }

  // Practice is never interrupted for a slip that isn't due, or that has only just fallen due.
  claim result == practised
    or (@is_due_by_rule(result, has_tenths) and @times_passed_over(result) >= 3)

  first = @first_due(has_tenths) else return practised

  // Four slips can't all be retested in time if they all run out of patience together. A practised
  // slip that's about to fall due could put them off for one call more.
  limit = if @recalls.get(practised)?.wait == 1 { patience - 2 } else { patience - 1 }
  is_crowded = Slip.all.all(slip => slip == practised or @has_been_passed_over(slip, limit))
  if is_crowded or @has_been_passed_over(first, patience) { first } else { practised }
}

pub spec fn Board.times_passed_over(self, slip: Slip) -> Int {
  @recalls.get(slip)?.passed_over else 0
}

fn Board.has_been_passed_over(self, slip: Slip, times: Int) -> Bool {
  @recalls.get(slip) is some(recall) and recall.passed_over >= times
}

// A call is a retest if its slip is on the board. In practice, the slip also has to be due, both as
// the call opened and now.
pub spec fn Board.is_retest_by_rule(self, trap: Slip, opening: Opening) -> Bool {
  if opening.is_practice {
    opening.due.has(trap) and @recalls.get(trap)?.wait == some(0)
  } else {
    @recalls.has(trap)
  }
}

pub fn Board.is_retest(self, trap: Slip, opening: Opening) -> Bool {
  claim result == @is_retest_by_rule(trap, opening)

  recall = @recalls.get(trap) else return false
  not opening.is_practice or (opening.due.has(trap) and recall.is_due())
}

// Whether this call opens with the romer out, whatever was chosen. A retest of the tenths is a
// chance to learn it, and the other two, retested or practised, can only be told from a poor guess
// with it.
pub fn Board.lends_romer(self, call: Call, opening: Opening) -> Bool {
  call.question.has_tenths()
    and (@recalls.has(call.trap) or opening.is_practice)
    and call.trap is :misjudged_tenths | :rounded_up | :wrong_corner
}

pub fn Board.furthest_first(self) -> List<(Slip, Recall)> {
  @recalls.map((slip, recall) => (slip, recall)).sorted_by(((_, recall)) => -recall.metres)
}

pub fn Board.furthest_grid_slip(self) -> GridSlip? {
  claim every slip in grid_slips {
    if @recalls.get(slip) is some(other) {
      result is some(furthest) and @recalls.get(furthest) is some(it) and other.metres <= it.metres
    }
  }

  @recalls.keys().filter_map(slip => GridSlip.of(slip)).max_by(slip => @recalls[slip].metres)
}

// Takes account of one answered call, and returns whether that cleared the slip that it tested.
// Whether it was a retest is asked afresh, since the report may have been made from an older board.
pub fn Board.record(edit self, report: Report) -> ignorable Bool {
  claim result == recording.clears_its_slip(old self, report)
  claim recording.settles_the_retest(old self, self, report)
  claim recording.shortens_the_waits(old self, self, report)
  claim recording.starts_slips_over(old self, self, report)
  claim recording.counts_those_passed_over(old self, self, report)
  claim recording.lets_nobody_off(old self, self, report)
  claim recording.adds_only_what_was_made(old self, self, report)

  (trap, question) = (report.call.trap, report.call.question)
  is_retest = @is_retest(trap, report.opening)
  @note_call(report.opening.due, question.has_tenths())
  if is_retest { @note_retest(trap, is_passed: report.verdict is :found) }
  if report.verdict is :missed(miss) { @note_slips(miss.legs, question.task) }
  is_retest and not @recalls.has(trap)
}

fn Board.note_call(edit self, due: [Slip], has_tenths: Bool) {
  claim every slip: Slip {
    @recalls.get(slip)
      == (old @recalls).get(slip).map(before => before.after_call(slip, due, has_tenths))
  }

  for slip, edit recall in @recalls {
    invariant every other: Slip {
      @recalls.get(other)
        == if _rest.has(other) {
          (old @recalls).get(other)
        } else {
          (old @recalls).get(other).map(before => before.after_call(other, due, has_tenths))
        }
    }

    recall = recall.after_call(slip, due, has_tenths)
  }
}

fn Recall.after_call(self, slip: Slip, due: [Slip], has_tenths: Bool) -> Recall {
  if not slip.is_in_play(has_tenths) { return self }
  count = if due.has(slip) and @is_due() { one_more(@passed_over) } else { @passed_over }
  Recall { ..self, wait: max(@wait - 1, 0), passed_over: count }
}

// Only a save that was edited could have a count that's too large to add to.
pub fn one_more(count: Size) -> Size { Size.of(count + 1) else count }

fn Board.note_retest(edit self, slip: Slip, is_passed: Bool) {
  claim every other: Slip {
    @recalls.get(other)
      == if other == slip {
        (old @recalls).get(slip)?.after_retest(is_passed)
      } else {
        (old @recalls).get(other)
      }
  }

  if @recalls.get(slip)?.after_retest(is_passed) is some(recall) {
    @recalls[slip] = recall
  } else {
    _ = @recalls.swap_remove(slip)
  }
}

// Returns none once the slip is cleared.
fn Recall.after_retest(self, is_passed: Bool) -> Recall? {
  owed = try Owed.of(if is_passed { @owed - 1 } else { @owed })
  Recall { ..self, owed, wait: gravity_of(@metres).wait, passed_over: 0 }
}

fn Board.note_slips(edit self, legs: [Leg], task: Task) {
  claim @has_started_over(old self, legs, task)

  for at, leg in legs {
    invariant @has_started_over(old self, legs[..at], task)

    @note_slip(leg.slip, task, leg.metres())
  }
}

// Whether the slips of these legs have started over, and no other has changed.
spec fn Board.has_started_over(self, before: Board, legs: [Leg], task: Task) -> Bool {
  every slip: Slip {
    if legs.any(leg => leg.slip == slip) {
      @recalls.get(slip) is some(now)
        and recording.starts_over(slip, before.recalls.get(slip), now, task, legs)
        and now.metres >= (before.recalls.get(slip)?.metres else 0)
        and every leg in legs { leg.slip != slip or now.metres >= leg.metres() }
    } else {
      @recalls.get(slip) == before.recalls.get(slip)
    }
  }
}

fn Board.note_slip(edit self, slip: Slip, task: Task, astray: Size) {
  metres = max(astray, @recalls.get(slip)?.metres else 0)
  gravity = gravity_of(metres)
  owed = max(gravity.owed, @recalls.get(slip)?.owed else 1)
  @recalls[slip] = Recall { task, metres, owed, wait: gravity.wait, passed_over: 0 }
}
