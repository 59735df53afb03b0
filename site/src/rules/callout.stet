// A call-out is a run of ten calls, and the record of how each was answered.
import json { Json }
import random { Rng }
import ./call { Call, task_to_test }
import ./dealing { deal }
import ./grid { Precision }
import ./marking { Answer, Verdict, mark }
import ./question { MapKind, Task }
import ./recall { Board }
import ./report { Opening, Report }
import ./slips { GridSlip, Slip, grid_slips }
import ./turns { would_open }

pub const length = 10

pub type Level = mixed | only(Precision)
pub Level is Json

pub type CallOut {
  level: Level,
  map: MapKind,
  pub readonly practised: GridSlip?,
  dice: Rng,
  pub readonly reports: List<Report> = [],
  // The call that's waiting for its answer, if one is, and how things stood as it opened.
  pub readonly open: Call? = none,
  pub readonly opening: Opening = Opening { is_practice: false, due: [] },
}
  claim @reports.size + (if @open is none { 0 } else { 1 }) <= length
  // Every call is on the map that the call-out began with, and none on paper has eight figures.
  claim if @open is some(call) {
    call.question.map == @map and (@map == :training or call.question.precision != :eight)
  }

pub fn CallOut.new(level: Level, seed: u64, map: MapKind, practised: GridSlip?) -> CallOut {
  CallOut { level, map, practised, dice: random.new(seed) }
}

// Does nothing while a call is open, or after the last.
pub fn CallOut.open_next(edit self, board: Board) {
  claim @reports == old @reports and @level == old @level and @map == old @map
  claim @practised == old @practised
  claim if old @open is not none { @open == old @open and @opening == old @opening }

  // A slip that's due is always what comes next, unless another is being practised and it can wait.
  claim if old @open is none and @reports.size < length {
    @open is some(call) and would_open(board, call.trap, @opening, call.question.has_tenths())
  }

  // A call is practice just if it tempts the slip that the volunteer chose.
  claim if old @open is none and @open is some(call) {
    @opening.is_practice == (@practised == some(call.trap))
      and if @practised is some(slip) {
        call.trap == board.next_in_practice(slip, call.question.has_tenths())
      }
  }

  // A call that's no retest is a plotting, unless the last was or there'd be nowhere for the pin.
  claim if old @open is none
      and @open is some(call)
      and not board.is_retest_by_rule(call.trap, @opening) {
    (call.question.task == :read)
      == (@reports.last()?.call.question.task == some(Task.plot)
        or (call.trap == :dropped_zeros and call.question.precision == :four))
  }

  // Misjudged tenths is only ever tested when it's due.
  claim if old @open is none and @open is some(call) and call.trap == :misjudged_tenths {
    board.recalls.get(call.trap)?.wait == some(0)
  }

  // No other slip comes back before its turn, unless all four are waiting. Then it's the furthest.
  claim if old @open is none
      and @open is some(call)
      and board.is_retest_by_rule(call.trap, @opening)
      and board.recalls.get(call.trap) is some(chosen) {
    chosen.wait == 0 or every slip: Slip {
      slip == :misjudged_tenths
        or (board.recalls.get(slip) is some(other)
          and other.wait > 0
          and other.metres <= chosen.metres)
    }
  }

  // A retest is of the task that the slip was last made in, unless there'd be nowhere for the pin.
  claim if old @open is none
      and @open is some(call)
      and board.is_retest_by_rule(call.trap, @opening)
      and board.recalls.get(call.trap) is some(recall) {
    call.question.task
      == if call.trap == :dropped_zeros and call.question.precision == :four {
        Task.read
      } else {
        recall.task
      }
  }

  claim if old @open is none and @open is some(call) and old @level is :only(chosen) {
    call.question.precision
      == if @map == :paper and chosen == :eight { Precision.six } else { chosen }
  }

  if @open is not none or @reports.size >= length { return }
  wanted = precision_at(@level, @reports.size)
  precision = if @map.offers(wanted) { wanted } else { Precision.six }
  has_tenths = @map.has_tenths(precision)
  trap = if @practised is some(slip) {
    board.next_in_practice(slip, has_tenths)
  } else {
    board.first_due(has_tenths) else @fresh_trap(board, precision)
  }

  @opening = Opening { is_practice: @practised == trap, due: board.due_slips(has_tenths) }
  task = if board.is_retest(trap, @opening) { board.recalls[trap].task } else { @fresh_task() }
  @open = deal(trap, task, precision, edit @dice, @map)
}

// Closes the open call. It returns none if there isn't one, so an answer can't be counted twice.
pub fn CallOut.answer(edit self, answer: Answer?, board: Board, had_romer: Bool) -> Report? {
  claim @open is none and (result is none) == (old @open is none) and @map == old @map
  claim @practised == old @practised
  claim if result is none { @reports == old @reports }
  claim if result is some(report) {
    @reports == old @reports + [report]
      and old @open == some(report.call)
      and report.opening == old @opening
      and report.is_retest == board.is_retest_by_rule(report.call.trap, report.opening)
      and report.answer == answer
      and report.verdict == mark(report.call.question, answer, had_romer)
  }

  call = try @open
  verdict = mark(call.question, answer, had_romer)
  is_retest = board.is_retest(call.trap, @opening)
  report = Report { call, opening: @opening, is_retest, answer, verdict }
  @open = none
  @reports.push(report)
  report
}

pub fn CallOut.is_over(self) -> Bool { @reports.size == length }

pub fn CallOut.found(self) -> Size { @reports.count(report => report.verdict is :found) }

pub fn CallOut.metres_astray(self) -> Int { @reports.sum(report => report.metres_astray()) }

// The position of the call that sent the team furthest astray, or of the first if none did.
pub fn CallOut.furthest_miss(self) -> Size {
  claim if not @reports.is_empty() {
    result < @reports.size
      and every report in @reports { report.metres_astray() <= @reports[result].metres_astray() }
  }

  furthest = @reports.map(report => report.metres_astray()).max()
  @reports.find_where(report => report.metres_astray() == furthest) else 0
}

// The slip that's answerable for the most metres, if any was made.
pub fn CallOut.costliest_slip(self) -> Slip? {
  legs = @reports.flat_map(report => if report.verdict is :missed(miss) { miss.legs } else { [] })
  made = Slip.all.filter(slip => legs.any(leg => leg.slip == slip))
  made.max_by(slip => legs.filter(leg => leg.slip == slip).sum(leg => leg.metres()))
}

// New calls go round the slips that aren't waiting their turn, and prefer one that lets plotting
// and reading alternate. If all four are waiting, the worst comes early.
fn CallOut.fresh_trap(edit self, board: Board, precision: Precision) -> GridSlip {
  claim if board.recalls.get(result) is some(chosen) {
    every slip: Slip {
      slip == :misjudged_tenths
        or (board.recalls.get(slip) is some(other) and other.metres <= chosen.metres)
    }
  }

  var free = grid_slips.filter(slip => not board.recalls.has(slip))
  @dice.shuffle(edit free)
  task = @fresh_task()
  free.min_by(slip => (@times_tested(slip), task_to_test(slip, precision, task) != task))
    else board.furthest_grid_slip()
    else panic("a slip that isn't free is on the board")
}

fn CallOut.times_tested(self, slip: Slip) -> Size {
  @reports.count(report => report.call.trap == slip)
}

fn CallOut.fresh_task(self) -> Task {
  if @reports.last()?.call.question.task == Task.plot { :read } else { :plot }
}

fn precision_at(level: Level, position: Size) -> Precision {
  match (level, position) {
    (:only(precision), _) => precision
    (:mixed, 0..=1) => :four
    (:mixed, 2..=7) => :six
    (:mixed, _) => :eight
  }
}
