// A drill in grid references, which works back from each miss to the slip behind it.
import icons { Icon }
import widgets/dialog { ConfirmDialog }
import ./drill
import ./rules/callout { CallOut }
import ./rules/recall { Board }
import ./screens/asking { Asking, catch_typing }
import ./screens/board { ComingBack, RecallNote }
import ./screens/briefing { Briefing }
import ./screens/chart { Chart }
import ./screens/debrief { Log, Summary }
import ./screens/help { MapHelp }
import ./screens/inquiry { Inquiry }
import ./screens/lesson { Lesson, LessonChart }
import ./screens/verdict { Outcome, outcome_name }

// Whatever the page does, the board only hears of a call as it's closed, and with its own verdict.
claim before Board.record(_, recorded) {
  any CallOut.answer(_, _, _) returned some(report) { report == recorded }
}

// Slips are only forgotten once the volunteer has confirmed it.
claim before drill.forget_slips() { dialog.confirm returned true }

view Page() {
  live has_tenths = drill.call_on_show?.question.has_tenths() == true

  <main class="drill dark" class.has-tenths={@has_tenths} on.keydown={catch_typing(event)}>
    <header>
      <h1>
        <Icon name={icons.mountain}/>
        // This takes the title's place, since a small phone has no room for another line.
        if drill.run?.practised is some(slip) {
          "Practising " <span>{slip.title.lower_ascii()}</span>
        } else {
          "Grid References " <span>"Under Pressure"</span>
        }
      </h1>
      if drill.run is some(run) { <Progress run={run}/> }
    </header>
    match drill.stage {
      :briefing => <Briefing/>
      :asking(call) => <Asking question={call.question}/>
      :marked(report) => <Outcome report={report}/>
      :debrief(_, _) => if drill.run is some(run) { <Summary run={run}/> }
    }
    if drill.call_on_show is some(call) {
      <Chart call={call} report={drill.report_on_show}/>
    } else {
      <LessonChart/>
    }
    <Notes/>
    <ConfirmDialog/>
  </main>
}

// All that goes below the radio.
view Notes() {
  <div class="notes">
    if drill.stage is :briefing { <Lesson/> }
    if drill.stage is :debrief(position, _) and drill.run is some(run) {
      <Log reports={run.reports} shown={position}/>
    }
    if drill.report_on_show is some(report) and report.verdict is :missed(miss) {
      <Inquiry question={report.call.question} miss={miss}/>
    }
    if drill.stage is :marked(report) {
      <RecallNote report={report} board={drill.board} has_cleared={drill.has_cleared}/>
    }
    <ComingBack board={drill.board} can_forget={drill.stage is :briefing}/>
    if drill.stage is :asking(call) { <MapHelp question={call.question}/> }
  </div>
}

view Progress(run: CallOut) {
  live number = run.reports.size + (if run.open is none { 0 } else { 1 })

  <div class="progress">
    <p>"Call {@number} of {callout.length}"</p>
    <ol aria-hidden="true">
      for position in 0..callout.length {
        if run.reports.get(position) is some(report) {
          <li class="is-{outcome_name(report)}"></li>
        } else {
          <li class.is-open={position + 1 == @number}></li>
        }
      }
    </ol>
    <button class="ghost small" on.click={drill.leave()}>"Stand down"</button>
  </div>
}
