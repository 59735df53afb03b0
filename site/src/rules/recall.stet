// Brings slips back: the further one would have sent the team astray, the sooner and the oftener.
import json { Json }
import ./call { Call }
import ./marking { Leg, Verdict }
import ./question { Task }
import ./slips { Slip }

pub type Owed = Int where 1 <= it <= 4
pub type Wait = Int where 0 <= it <= 5

// `owed` is how many right answers clear a slip, and `wait` how many calls come before each try.
pub table Gravity  | owed: Owed | wait: Wait {
  within_earshot   | 1          | 5
  wrong_gully      | 2          | 3
  wrong_hill       | 3          | 2
  another_district | 4          | 1
}

pub table gravity_of(metres: Size) -> Gravity {
  0..=99      => :within_earshot
  100..=999   => :wrong_gully
  1000..=9999 => :wrong_hill
  else        => :another_district
}

pub proof fn further_is_never_treated_more_lightly(near: Size, far: Size) {
  require near <= far
  claim gravity_of(far).owed >= gravity_of(near).owed
  claim gravity_of(far).wait <= gravity_of(near).wait
}

// This is the table in README.md.
pub proof fn each_tenfold_step_adds_a_retest(metres: Size) {
  spec band = [100, 1000, 10_000].count(edge => metres >= edge)
  claim gravity_of(metres).owed == band + 1 and gravity_of(metres).wait == [5, 3, 2, 1][band]
}

// `metres` is the furthest that the slip has sent the team since it was last cleared.
pub data Recall { task: Task, metres: Size, owed: Owed, wait: Wait }

pub type Board { pub readonly recalls: Map<Slip, Recall> = Map() }
pub Board is Json

pub fn Board.new() -> Board { Board {} }

// The slip that the next call has to test, if any has waited long enough.
pub fn Board.due(self) -> Slip? {
  claim (result is none) == every _, recall in @recalls { recall.wait > 0 }

  // Of those that are due, the one that went furthest astray goes first.
  claim if result is some(slip) {
    @recalls.get(slip) is some(chosen)
      and chosen.wait == 0
      and every _, other in @recalls { other.wait > 0 or other.metres <= chosen.metres }
  }

  for (slip, recall) in @furthest_first() {
    if recall.wait == 0 { return slip }
  }

  none
}

pub fn Board.furthest_first(self) -> List<(Slip, Recall)> {
  @recalls.map((slip, recall) => (slip, recall)).sorted_by(((_, recall)) => -recall.metres)
}

// Takes account of one answered call, and returns whether that cleared the slip that it tested.
pub fn Board.record(edit self, call: Call, verdict: Verdict) -> ignorable Bool {
  claim result == (verdict is :found and (old @recalls).get(call.trap)?.owed == some(1))

  // Nothing but a right answer to a fair test of a slip does anything to clear it.
  claim every slip, before in old @recalls {
    (slip == call.trap and verdict is :found)
      or (@recalls.get(slip) is some(after)
        and after.owed >= before.owed
        and after.metres >= before.metres)
  }

  // A right answer passes one retest, and a slip stays until it has none left.
  claim if verdict is :found and (old @recalls).get(call.trap) is some(before) {
    (@recalls.get(call.trap)?.owed else 0) == before.owed - 1
  }

  // After a retest, the wait for the next is the one that the slip's distance asks.
  claim if @recalls.get(call.trap) is some(recall) { recall.wait == gravity_of(recall.metres).wait }

  // Every call brings the other slips' turns nearer, unless they've just been made again.
  claim every slip, before in old @recalls {
    slip == call.trap
      or is_blamed(slip, verdict)
      or @recalls.get(slip)?.wait == some(max(before.wait - 1, 0))
  }

  // Each slip that's made will come back at least as soon and as often as its distance asks.
  claim if verdict is :missed(miss) {
    every leg in miss.legs {
      @recalls.get(leg.slip) is some(recall)
        and recall.metres >= leg.metres()
        and recall.owed >= gravity_of(leg.metres()).owed
        and recall.wait <= gravity_of(leg.metres()).wait
    }
  }

  // Nobody is given a slip that they didn't make, or more to do for an old one.
  claim every slip, after in @recalls {
    is_blamed(slip, verdict)
      or ((old @recalls).get(slip) is some(before)
        and after.owed <= before.owed
        and after.metres == before.metres
        and after.task == before.task)
  }

  // A slip that's made starts over, in this call's task, at the furthest that it has sent the team.
  claim if verdict is :missed(miss) {
    every slip, after in @recalls {
      if is_blamed(slip, verdict) {
        starts_over(slip, (old @recalls).get(slip), after, call.question.task, miss.legs)
      }
    }
  }

  was_owed = @recalls.has(call.trap)
  for _, edit recall in @recalls { recall.wait = max(recall.wait - 1, 0) }
  @note_test(call.trap, is_passed: verdict is :found)
  if verdict is :missed(miss) {
    spec tested = @recalls
    for at, leg in miss.legs {
      invariant every slip: Slip {
        if miss.legs[..at].any(done => done.slip == slip) {
          @recalls.get(slip) is some(after)
            and starts_over(slip, tested.get(slip), after, call.question.task, miss.legs[..at])
        } else {
          @recalls.get(slip) == tested.get(slip)
        }
      }

      @note_slip(leg.slip, call.question.task, leg.metres())
    }
  }

  was_owed and not @recalls.has(call.trap)
}

spec fn is_blamed(slip: Slip, verdict: Verdict) -> Bool {
  verdict is :missed(miss) and miss.legs.any(leg => leg.slip == slip)
}

spec fn starts_over(slip: Slip, before: Recall?, after: Recall, task: Task, legs: [Leg]) -> Bool {
  after.task == task
    and after.wait == gravity_of(after.metres).wait
    and after.owed == max(gravity_of(after.metres).owed, before?.owed else 1)
    and (before?.metres == some(after.metres)
      or any leg in legs { leg.slip == slip and leg.metres() == after.metres })
}

fn Board.note_test(edit self, slip: Slip, is_passed: Bool = false) {
  recall = @recalls.get(slip) else return
  owed = if is_passed { recall.owed - 1 } else { recall.owed }
  if owed == 0 {
    _ = @recalls.swap_remove(slip)
  } else {
    @recalls[slip] = Recall { ..recall, owed, wait: gravity_of(recall.metres).wait }
  }
}

fn Board.note_slip(edit self, slip: Slip, task: Task, astray: Size) {
  metres = max(astray, @recalls.get(slip)?.metres else 0)
  gravity = gravity_of(metres)
  owed = max(gravity.owed, @recalls.get(slip)?.owed else 1)
  @recalls[slip] = Recall { task, metres, owed, wait: gravity.wait }
}
