// What an answered call has to do to the board, as README.md's rules give it. These are the claims
// of `Board.record`, and none of this runs.
import ./marking { Leg, Verdict }
import ./question { Task }
import ./recall { Board, Recall, gravity_of, one_more }
import ./report { Report }
import ./slips { Slip }

// A slip is cleared by a right answer to its last retest.
pub spec fn clears_its_slip(before: Board, report: Report) -> Bool {
  is_retested(report.call.trap, before, report)
    and report.verdict is :found
    and before.recalls.get(report.call.trap)?.owed == some(1)
}

// A right answer passes one retest, and a slip stays until it has none left. The wait for the next
// is the one that the slip's distance asks.
pub spec fn settles_the_retest(before: Board, after: Board, report: Report) -> Bool {
  trap = report.call.trap
  if is_retested(trap, before, report) and before.recalls.get(trap) is some(was) {
    (if report.verdict is :found { (after.recalls.get(trap)?.owed else 0) == was.owed - 1 })
      and if after.recalls.get(trap) is some(now) { now.wait == gravity_of(now.metres).wait }
  }
}

// Every call brings nearer the turns of the slips that it doesn't retest, unless they've just been
// made again. But one that has no tenths to judge leaves misjudged tenths just as it was.
pub spec fn shortens_the_waits(before: Board, after: Board, report: Report) -> Bool {
  every slip, was in before.recalls {
    is_retested(slip, before, report)
      or is_blamed(slip, report.verdict)
      or if slip == :misjudged_tenths and not has_tenths(report) {
        after.recalls.get(slip) == some(was)
      } else {
        after.recalls.get(slip)?.wait == some(max(was.wait - 1, 0))
      }
  }
}

// A slip that's made starts over, in this call's task, at the furthest that it has sent the team.
// So it will come back at least as soon and as often as its distance asks.
pub spec fn starts_slips_over(before: Board, after: Board, report: Report) -> Bool {
  if report.verdict is :missed(miss) {
    every leg in miss.legs {
      after.recalls.get(leg.slip) is some(now)
        and starts_over(
          leg.slip,
          before.recalls.get(leg.slip),
          now,
          report.call.question.task,
          miss.legs,
        )
        and now.metres >= leg.metres()
        and now.owed >= gravity_of(leg.metres()).owed
        and now.wait <= gravity_of(leg.metres()).wait
    }
  }
}

// A count starts again when its slip is retested or made. It grows if the slip was passed over,
// unless another tab has given it a new wait since the call opened.
pub spec fn counts_those_passed_over(before: Board, after: Board, report: Report) -> Bool {
  every slip, now in after.recalls {
    if is_retested(slip, before, report) or is_blamed(slip, report.verdict) {
      now.passed_over == 0
    } else {
      before.recalls.get(slip) is some(was)
        and now.passed_over
          == if report.opening.due.has(slip) and before.is_due_by_rule(slip, has_tenths(report)) {
            one_more(was.passed_over)
          } else {
            was.passed_over
          }
    }
  }
}

// Nothing but a right answer to its retest does anything to clear a slip.
pub spec fn lets_nobody_off(before: Board, after: Board, report: Report) -> Bool {
  every slip, was in before.recalls {
    (is_retested(slip, before, report) and report.verdict is :found)
      or (after.recalls.get(slip) is some(now)
        and now.owed >= was.owed
        and now.metres >= was.metres)
  }
}

// Nobody is given a slip that they didn't make, or more to do for an old one.
pub spec fn adds_only_what_was_made(before: Board, after: Board, report: Report) -> Bool {
  every slip, now in after.recalls {
    is_blamed(slip, report.verdict)
      or (before.recalls.get(slip) is some(was)
        and now.owed <= was.owed
        and now.metres == was.metres
        and now.task == was.task)
  }
}

pub spec fn starts_over(slip: Slip, was: Recall?, now: Recall, task: Task, legs: [Leg]) -> Bool {
  now.task == task
    and now.passed_over == 0
    and now.wait == gravity_of(now.metres).wait
    and now.owed == max(gravity_of(now.metres).owed, was?.owed else 1)
    and (was?.metres == some(now.metres)
      or any leg in legs { leg.slip == slip and leg.metres() == now.metres })
}

spec fn is_retested(slip: Slip, before: Board, report: Report) -> Bool {
  slip == report.call.trap and before.is_retest_by_rule(slip, report.opening)
}

spec fn is_blamed(slip: Slip, verdict: Verdict) -> Bool {
  verdict is :missed(miss) and miss.legs.any(leg => leg.slip == slip)
}

pub spec fn has_tenths(report: Report) -> Bool {
  report.call.question.map == :paper and report.call.question.precision == :six
}
