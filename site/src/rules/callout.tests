import ./dealing { answer_with }
import ./recall { closed, slipped }
import ./saves { Saved, board_json, due }

fn right_answer(call: Call) -> Answer {
  match call.question.task {
    :plot => :pin(call.question.casualty)
    :read => :figures(call.question.reference())
  }
}

// Plays a call-out to its end, as someone who falls for every test of these slips.
fn play(
  level: Level,
  seed: u64,
  habits: [Slip],
  edit board: Board,
  map: MapKind = :training,
  practised: GridSlip? = none,
) -> CallOut {
  var callout = CallOut(level, seed, map, practised)
  while not callout.is_over() {
    callout.open_next(board)
    finish(edit callout, habits, edit board)
  }

  callout
}

fn finish(edit callout: CallOut, habits: [Slip], edit board: Board) {
  call = callout.open else panic("a call should be open")
  answer = if habits.has(call.trap) {
    answer_with(call.trap, call.question)
  } else {
    right_answer(call)
  }

  had_romer = board.lends_romer(call, callout.opening)
  board.record(callout.answer(answer, board, had_romer) else panic("the answer should be taken"))
}

test "a clean call-out tries every slip, both tasks and each precision" (seed: u64) {
  var board = Board()
  callout = play(:mixed, seed, [], edit board)
  expect callout.found() == 10 and callout.metres_astray() == 0 and board.recalls.size == 0
  expect callout.costliest_slip() is none
  expect callout.reports.map(report => report.call.question.precision.digits)
    == [2, 2, 3, 3, 3, 3, 3, 3, 4, 4]
  expect grid_slips.all(slip => callout.reports.count(report => report.call.trap == slip) >= 2)
  expect callout.reports.map(report => report.call.question.task.name).join(" ")
    == "plot read plot read plot read plot read plot read"
}

test "a chosen precision is the only one asked for" (seed: u64, precision: Precision) {
  var board = Board()
  callout = play(:only(precision), seed, Slip.all, edit board)
  expect callout.reports.all(report => report.call.question.precision == precision)
  expect callout.found() == 0
}

test "paper gives six figures in place of eight" (seed: u64) {
  (level, digits) = each(
    (Level.mixed, "2233333333"),
    (Level.only(:four), "2222222222"),
    (Level.only(:six), "3333333333"),
    (Level.only(:eight), "3333333333"),
  )

  var board = Board()
  questions =
    play(level, seed, [], edit board, map: :paper).reports.map(report => report.call.question)
  expect questions.map(question => "{question.precision.digits}").join("") == digits
  expect questions.all(question => question.map == :paper)
}

test "a slip that costs kilometres comes back more than one that costs metres" (seed: u64) {
  var board = Board()
  callout = play(:only(:eight), seed, [Slip.dropped_zeros, Slip.rounded_up], edit board)
  expect callout.costliest_slip() == Slip.dropped_zeros
  recall = board.recalls.get(:dropped_zeros) else panic("the slip should be on the board")
  expect board.recalls.get(:rounded_up)?.owed == 1 and recall.owed > 1
  expect callout.reports.count(report => report.is_retest and report.call.trap == :rounded_up) <= 1
}

test "every slip is cleared in the end by answering rightly" (saved: Board, seed: u32) {
  var board = copy saved
  for round in 0..4 { _ = play(:mixed, u64(seed + round), [], edit board) }
  expect grid_slips.all(slip => not board.recalls.has(slip))
  for round in 0..3 {
    _ = play(:only(:six), u64(seed + round), [], edit board, map: :paper)
  }

  expect board.recalls.size == 0
}

test "the costliest slip is the one with the most metres in all, and not the commonest" {
  var dice = random.new(1), callout = CallOut(:mixed, 1, :training, practised: none)
  call = deal(:rounded_up, :read, :six, edit dice, :training)
  for (slip, metres) in [
    (Slip.rounded_up, 90), (Slip.rounded_up, 90), (Slip.rounded_up, 90),
    (Slip.swapped_halves, 500), (Slip.wrong_corner, 300), (Slip.wrong_corner, 300),
  ] {
    callout.reports.push(closed(call, slipped(slip, metres)))
  }

  expect callout.costliest_slip() == Slip.wrong_corner and callout.metres_astray() == 1370
}

test "a slip comes back in the task that it was made in" {
  task = each(Task.plot, Task.read)
  var dice = random.new(1), board = Board()
  board.record(
    closed(
      deal(:swapped_halves, task, :six, edit dice, :training),
      slipped(:swapped_halves, 20_000),
    )
  )
  retests = play(:mixed, 1, [], edit board).reports.filter(report => report.is_retest)
  expect retests.map(report => report.call.question.task) == List.filled(4, task)
}

test "when all four slips are waiting, the furthest comes early" {
  furthest = each(grid_slips)
  var dice = random.new(1), board = Board()
  call = deal(:swapped_halves, :read, :six, edit dice, :training)
  for slip in grid_slips.filter(slip => slip != furthest) {
    board.record(closed(call, slipped(slip, 10 + Int(slip))))
  }

  board.record(closed(call, slipped(furthest, 90)))
  expect board.recalls.size == 4 and board.first_due(has_tenths: false) is none

  var callout = CallOut(:mixed, 1, :training, practised: none)
  callout.open_next(board)
  expect callout.open?.trap == furthest
}

test "dropped zeros are retested by reading at four figures, and then by plotting again" {
  var dice = random.new(1), board = Board()
  board.record(
    closed(deal(:dropped_zeros, :plot, :six, edit dice, :training), slipped(:dropped_zeros, 20_000))
  )
  retests = play(:mixed, 1, [], edit board).reports.filter(report => report.is_retest)
  expect retests.map(report => report.call.question.task.name).join(" ") == "read plot plot plot"
}

test "a second answer to the same call is ignored" {
  var callout = CallOut(:mixed, 1, :training, practised: none)
  callout.open_next(Board())
  call = callout.open else panic("a call should be open")
  expect callout.answer(none, Board(), had_romer: false) is not none
  expect callout.answer(right_answer(call), Board(), had_romer: false) is none
  expect callout.reports.size == 1 and callout.found() == 0
}

const grave_slips = [Slip.swapped_halves, Slip.dropped_zeros]

fn board_of(slips: [Saved]) -> Board { json.decode<Board>(board_json(slips)) }

const swapping = Saved { slip: :swapped_halves, task: :read, metres: 60_000, owed: 4, wait: 0 }
const zeros = Saved { slip: :dropped_zeros, task: :read, metres: 40_000, owed: 4, wait: 1 }
const rounding = Saved { slip: :rounded_up, task: :plot, metres: 150, owed: 2, wait: 0 }
const corner = Saved { slip: :wrong_corner, task: :read, metres: 120, owed: 2, wait: 0 }
const tenths = Saved { slip: :misjudged_tenths, task: :plot, metres: 150, owed: 2, wait: 0 }

// A board with the two grave slips, and these others.
fn crowded(others: [Saved]) -> Board { board_of([swapping, zeros].list() + others.list()) }

// The initial of the slip that each call tested.
fn initials(callout: CallOut) -> Text {
  callout.reports.map(report => report.call.trap.name[..1]).join("")
}

test "a slip that has been passed over five times goes next" (seed: u64, level: Level) {
  var board = crowded([rounding])
  expect board.recalls.size == 3 and board.recalls.all((_, recall) => recall.passed_over == 0)
  expect initials(play(level, seed, grave_slips, edit board))[..6] == "sdsdsr"
}

test "of two that have been passed over as often, the furthest goes first" (seed: u64) {
  var board = crowded(each([rounding, corner], [corner, rounding]))
  expect initials(play(:mixed, seed, grave_slips, edit board))[..7] == "sdsdsrw"
}

test "the slip that has been passed over most goes before one that went further" {
  var board = crowded([Saved { ..rounding, passed_over: 5 }, Saved { ..corner, passed_over: 6 }])
  expect initials(play(:mixed, 1, grave_slips, edit board))[..3] == "wrs"
}

test "a call only passes over what was due as it opened, when two tabs share the board" {
  var board = crowded([rounding])
  var first = CallOut(:mixed, 1, :training, practised: none)
  var second = CallOut(:mixed, 2, :training, practised: none)
  first.open_next(board)
  second.open_next(board)
  finish(edit first, [], edit board)
  finish(edit second, [], edit board)
  expect board.recalls.get(:rounded_up)?.passed_over == 2
  expect board.recalls.get(:dropped_zeros) is some(recall)
    and recall.wait == 0
    and recall.passed_over == 0
}

test "a slip that another tab has just retested isn't passed over by an older call" {
  var board = crowded([Saved { ..rounding, passed_over: 4 }])
  var slow = CallOut(:mixed, 1, :training, practised: none)
  var quick = CallOut(:mixed, 2, :training, practised: none)
  slow.open_next(board)
  for _ in 0..2 {
    quick.open_next(board)
    finish(edit quick, [], edit board)
  }

  finish(edit slow, [], edit board)
  expect initials(quick) == "sr" and board.recalls.get(:rounded_up)?.passed_over == 0
}

test "whatever was saved, a slip that's due is retested within eight calls" (
  saved: Board,
  habits: List<Slip>,
  seed: u64,
) {
  var board = copy saved
  tested = play(:mixed, seed, habits, edit board).reports[..8].map(report => report.call.trap)
  expect grid_slips.all(slip => saved.recalls.get(slip)?.wait != 0 or tested.has(slip))

  board = copy saved
  on_paper = play(:only(:six), seed, habits, edit board, map: :paper).reports[..8]
    .map(report => report.call.trap)
  expect saved.recalls.all((slip, recall) => recall.wait > 0 or on_paper.has(slip))
}

test "misjudged tenths waits for six figures on paper, and only those calls count" (seed: u64) {
  saved = board_of([Saved { ..tenths, task: :read, metres: 122 }])
  var board = copy saved
  expect not initials(play(:mixed, seed, [], edit board)).has('m') and board == saved

  reports = play(:mixed, seed, [], edit board, map: :paper).reports
  expect reports
      .map(report => if report.is_retest { report.call.question.task.name } else { "." })
      .join(" ")
    == ". . read . . . read . . ."
  expect board.recalls.size == 0
}

test "a call with no tenths to judge is dealt as if that slip weren't there" (
  seed: u64,
  level: Level,
  wait: recall.Wait,
  count: u8,
  habits: List<Slip>,
) {
  (map, chosen) = each((MapKind.training, level), (MapKind.paper, Level.only(:four)))
  saved = board_of([Saved { ..tenths, wait, passed_over: Int(count) }])
  var without = Board(), beside = copy saved
  expect play(chosen, seed, habits, edit beside, map: map).reports
    == play(chosen, seed, habits, edit without, map: map).reports
  expect beside.recalls.get(:misjudged_tenths) == saved.recalls.get(:misjudged_tenths)
}

// Answers so many calls at six figures, with the grave slips, and stands down.
fn spell(map: MapKind, calls: Int, seed: u64, edit board: Board) -> Text {
  var callout = CallOut(:only(:six), seed, map, practised: none)
  for _ in 0..calls {
    callout.open_next(board)
    finish(edit callout, grave_slips, edit board)
  }

  initials(callout)
}

test "misjudged tenths goes next after five calls that could have tested it" (seed: u64) {
  var board = crowded([tenths])
  expect spell(:paper, 6, seed, edit board) == "sdsdsm"

  board = crowded([tenths])
  expect spell(:paper, 3, seed, edit board) == "sds"
  expect spell(:training, 4, seed, edit board) == "dsds"
  expect spell(:paper, 3, seed, edit board) == "dsm"
}

test "three slips that fall due together are all retested by the eighth call" (seed: u64) {
  var board = crowded([corner, tenths, Saved { ..rounding, metres: 130 }])
  expect spell(:paper, 8, seed, edit board) == "sdsdsmrw"
}

test "misjudged tenths never comes early, though it went furthest" {
  var board = board_of(Slip.all.map(slip => Saved {
    slip,
    task: :read,
    metres: 100 + Int(slip),
    owed: 2,
    wait: 2,
  }))

  expect spell(:paper, 1, 1, edit board) == "d"
}

test "rounding with the lent romer leaves misjudged tenths due, and by eye starts it over" (
  seed: u64,
) {
  var board = board_of([tenths, Saved { ..rounding, metres: 160 }])
  var callout = CallOut(:only(:six), seed, :paper, practised: none)
  callout.open_next(board)
  call = callout.open else panic("a call should be open")
  expect call.trap == :rounded_up and board.lends_romer(call, callout.opening)

  // In the next kilometre square, it would be rounding either way.
  if [call.question.casualty.east, call.question.casualty.north].any(
    metres => metres % 1000 >= 900
  ) {
    return
  }

  (had_romer, wait) = each((true, 0), (false, 3))
  report = callout.answer(answer_with(:rounded_up, call.question), board, had_romer)
    else panic("the answer should be taken")
  board.record(report)
  expect board.recalls.get(:misjudged_tenths)?.wait == wait
}

// The initial of each call's task, which is a capital for a retest.
fn tasks(callout: CallOut) -> Text {
  callout.reports
    .map(report => {
      initial = report.call.question.task.name[..1]
      if report.is_retest { initial.upper_ascii() } else { "{initial}" }
    })
    .join("")
}

test "practice tempts one slip ten times, and plotting and reading take turns" (
  seed: u64,
  slip: GridSlip,
  level: Level,
  map: MapKind,
) {
  var board = Board()
  callout = play(level, seed, [], edit board, map: map, practised: slip)
  expect callout.found() == 10 and board.recalls.size == 0
  expect callout.reports.all(report => report.call.trap == slip)
  expect tasks(callout) == match (slip, level) {
    (:dropped_zeros, :only(:four)) => "rrrrrrrrrr"
    (:dropped_zeros, :mixed) => "rrprprprpr"
    else => "prprprprpr"
  }
}

test "whoever has the practised slip is caught by all ten calls, and told which it was" (
  seed: u64,
  slip: GridSlip,
  level: Level,
  map: MapKind,
) {
  var board = Board()
  for report in play(level, seed, [slip], edit board, map: map, practised: slip).reports {
    expect report.verdict is :missed(miss) and miss.legs.map(leg => leg.slip) == [slip]
    expect not report.is_retest
  }

  expect board.recalls.keys() == [slip]
}

test "practice of swapped halves at four figures always leaves room for a swap" (
  seed: u64,
  map: MapKind,
) {
  var board = Board()
  for report in play(
    :only(:four),
    seed,
    [],
    edit board,
    map: map,
    practised: :swapped_halves,
  ).reports {
    (call, right) = (report.call, report.call.question.reference())
    expect right.east != right.north
    expect call.question.task == :read or call.sheet.holds(right.swapped().middle())
  }
}

test "a practised slip is retested in its own task, and only when it's due" (seed: u64) {
  var board = board_of([swapping])
  callout = play(:only(:six), seed, [], edit board, practised: :swapped_halves)
  expect tasks(callout) == "RpRpRpRprp" and initials(callout) == "ssssssssss"
  expect board.recalls.size == 0
}

test "a practised slip doesn't come early, though all four are waiting" (slip: GridSlip) {
  var board = board_of(grid_slips.map(waiting => Saved { ..due(waiting, :read), wait: 5 }))
  expect tasks(play(:only(:six), 1, [], edit board, practised: slip)) == "prprpRprpr"
  expect board.recalls.size == 3 and not board.recalls.has(slip)
}

test "two tabs that practise a slip pass one retest between them each time that it's due" {
  var board = board_of([swapping])
  var first = CallOut(:mixed, 1, :training, practised: :swapped_halves)
  var second = CallOut(:mixed, 2, :training, practised: :swapped_halves)
  first.open_next(board)
  second.open_next(board)
  finish(edit first, [], edit board)
  finish(edit second, [], edit board)
  expect (tasks(first), tasks(second)) == ("R", "r")
  expect board.recalls.get(:swapped_halves)?.owed == 3
}

test "practice gives way to a slip that it has passed over five times, and then goes on" (
  seed: u64,
) {
  var board = board_of([rounding])
  callout = play(:only(:six), seed, [], edit board, practised: :dropped_zeros)
  expect initials(callout) == "dddddrdddd" and tasks(callout) == "prprpPrprp"
  expect board.recalls.get(:rounded_up) is some(recall)
    and recall.owed == 1
    and recall.passed_over == 1
}

test "practice gives way to misjudged tenths only where there are tenths to judge" (seed: u64) {
  (map, expected) = each((MapKind.paper, "sssssmssss"), (MapKind.training, "ssssssssss"))
  var board = board_of([tenths])
  expect initials(play(:only(:six), seed, [], edit board, map: map, practised: :swapped_halves))
    == expected
  expect map == :paper or board == board_of([tenths])
}

// Four slips that are due. They went furthest in the order swapped, tenths, rounding, corner.
const four_due: List<Saved> = [
  Saved { ..swapping, metres: 900, owed: 2 },
  corner,
  tenths,
  Saved { ..rounding, metres: 130 },
]

test "four slips that are due together are all retested by the eighth call of a practice" (
  seed: u64,
) {
  var board = board_of(four_due)
  callout = play(:only(:six), seed, [], edit board, map: :paper, practised: :dropped_zeros)
  expect initials(callout) == "ddddsmrwdd"
}

test "practice that's abandoned as its slip falls due doesn't put four others off too long" (
  seed: u64,
) {
  var board = board_of([Saved { ..zeros, metres: 990, owed: 2, wait: 4 }].list() + four_due)
  var callout = CallOut(:only(:six), seed, :paper, practised: :dropped_zeros)
  for _ in 0..4 {
    callout.open_next(board)
    finish(edit callout, [], edit board)
  }

  expect initials(callout) == "ddds" and spell(:paper, 4, seed, edit board) == "dmrw"
}

// Some calls of one call-out, after which the volunteer stands down.
data Outing { map: MapKind, level: Level, practised: GridSlip?, calls: recall.Wait }

test "however practice and other call-outs are mixed, a due slip is retested within eight calls" (
  outings: List<Outing>,
  habits: List<Slip>,
  wait: recall.Wait,
  seed: u64,
) {
  var board = board_of([Saved { ..zeros, metres: 60_000, wait }].list() + four_due)
  var missed_turns = List.filled(Slip.all.size, 0)
  for outing in outings {
    var callout = CallOut(outing.level, seed, outing.map, outing.practised)
    for _ in 0..outing.calls {
      callout.open_next(board)
      call = callout.open else panic("a call should be open")
      for slip, recall in board.recalls {
        if slip == call.trap or recall.wait > 0 {
          missed_turns[Int(slip)] = 0
        } else if slip != :misjudged_tenths or call.question.has_tenths() {
          missed_turns[Int(slip)] += 1
        }
      }

      expect missed_turns.all(count => count <= 7)
      finish(edit callout, habits, edit board)
    }
  }
}
