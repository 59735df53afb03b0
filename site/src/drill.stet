// The state of the drill, and all that changes it.
import storage
import ./daylight
import ./map/romer
import ./map/viewport
import ./rules/call { Call }
import ./rules/callout { CallOut }
import ./rules/grid { Point }
import ./rules/marking { Answer }
import ./rules/recall { Board }
import ./rules/report { Report }
import ./rules/slips { GridSlip }
import ./rules/typing { Unclear, read_figures }
import ./settings

pub type Stage = briefing | asking(Call) | marked(Report) | debrief(position: Size, report: Report)

pub var run: CallOut? = none
pub var is_timed = false

live saved_board = storage.slot("recalls", Board())
pub live board = @saved_board.value

// The answer to the open call, as far as it has got.
pub var pin: Point? = none
pub var typed = ""
pub var unclear: Unclear? = none

// Whether the last answer cleared a slip. The board can't say, since another tab may change it.
pub var has_cleared = false

// The position of the report that's on the map, once the debrief has begun.
var reviewed: Size? = none

pub live stage = stage_of(@run, @reviewed)

pub live report_on_show: Report? = match @stage {
  :marked(report) | :debrief(_, report) => report
  else => none
}

pub live call_on_show: Call? = if @stage is :asking(call) { call } else { @report_on_show?.call }

fn stage_of(callout: CallOut?, position: Size?) -> Stage {
  current = callout else return :briefing
  if current.open is some(call) { return :asking(call) }
  if position is some(at) { return :debrief(at, current.reports[at]) }
  :marked(current.reports.last() else return :briefing)
}

// An answer that hasn't been sent isn't marked, since half of one could look like a slip.
task race_the_light {
  run while @stage is :asking(_) and @is_timed
  restart on @stage

  :asking(call) = @stage else return
  await daylight.run_out(call.question)
  close_call(none)
}

pub fn start(practised: GridSlip? = none) {
  (@is_timed, @reviewed) = (settings.is_timed, none)
  @run = CallOut(settings.level, Random.bytes(8).load_le64(0), settings.map, practised)
  open_call()
}

pub fn leave() { @run = none }

pub fn forget_slips() { @saved_board.set(Board()) }

pub fn move_pin(point: Point) {
  @pin = point
  @unclear = none
}

pub fn type_figures(text: Str) {
  @typed = text
  @unclear = none
}

pub fn send() {
  :asking(call) = @stage else return
  answer = answer_so_far(call) catch Unclear(why) {
    @unclear = why
    return
  }

  close_call(answer)
}

pub fn go_on() {
  if settle.running { return }
  callout = @run else return
  if callout.is_over() { review(callout.furthest_miss()) } else { open_call() }
}

pub fn review(position: Size) {
  report = @run?.reports.get(position) else return
  @reviewed = position
  viewport.unfold(report.call.sheet, report.call.question.map)
  show_trail(report)
}

fn answer_so_far(call: Call) -> Answer {
  match call.question.task {
    :plot => :pin(@pin else fail Unclear.blank)
    :read => :figures(read_figures(call.question, @typed))
  }
}

fn open_call() {
  if edit @run is some(callout) { callout.open_next(@board) }
  :asking(call) = @stage else return
  opening = @run?.opening else return
  (@pin, @typed, @unclear) = (none, "", none)
  viewport.unfold(call.sheet, call.question.map)
  match call.question.task {
    :plot => Window.focus("map")
    :read => viewport.work_on(call.question.casualty, call.question.precision)
  }

  romer.start_over()
  if @board.lends_romer(call, opening) or (call.question.has_tenths() and settings.is_romer_out) {
    romer.bring_out(call.sheet, none)
  }

  // The call is at the top, and the page may have been scrolled away from it, by hand or by the
  // focus.
  Window.scroll("html", 0, 0)
}

fn close_call(answer: Answer?) {
  if edit @run is some(callout) {
    report = callout.answer(answer, @board, had_romer: romer.has_been_out) else return
    @has_cleared = @saved_board.change(board => board.record(report))
    settle()
    show_trail(report)
  }
}

fn show_trail(report: Report) {
  question = report.call.question
  viewport.take_in(report.verdict.places(question), report.call.sheet, question.precision)
}

// "Next call" appears where "Send" was. It's deaf for a moment, so that a double click, or a press
// that comes just too late, can't skip the verdict.
action settle() {
  restart if running

  await sleep(500ms)
}
