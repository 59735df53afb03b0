// The map, with whatever belongs on it at this stage of the drill.
import ../daylight
import ../drill
import ../land/land
import ../map/controls { Mode }
import ../map/map { MapFrame }
import ../map/marks { Casualty, Overlay, Pin, Square }
import ../map/terrain
import ../rules/call { Call }
import ../rules/grid { Point, Reference }
import ../rules/question { Question }
import ../rules/report { Report }
import ../rules/sheet { Sheet }
import ./trail { Trail }

// `report` is none while the call is open.
pub view Chart(call: Call, report: Report?) {
  live hills = hills_round(call.question.casualty, call.sheet)
  live mode = mode_of(call.question, report, drill.pin)

  <MapFrame
    land={@hills}
    sheet={call.sheet}
    mode={@mode}
    offers_romer={report is none and call.question.has_tenths()}
    on.pin={drill.move_pin(value)}
    on.enter={drill.send()}
  >
    if report is none and drill.is_timed {
      <div class="dusk" style.opacity={max(1.0 - 2.0 * daylight.share_left, 0.0)}></div>
    }
    if report is some(marked) {
      <Trail question={call.question} answer={marked.answer} verdict={marked.verdict}/>
    } else if @mode is :reading(casualty) {
      <Casualty point={casualty}/>
    } else if @mode is :plotting(some(pin), precision) {
      if call.question.map == :training {
        <Overlay><Square reference={Reference.to(pin, precision)} class="chosen"/></Overlay>
      }
      <Pin point={pin}/>
    }
  </MapFrame>
}

fn mode_of(question: Question, report: Report?, pin: Point?) -> Mode {
  if report is not none { return :showing_outcome(question.casualty) }
  match question.task {
    :plot => :plotting(pin, question.precision)
    :read => :reading(question.casualty)
  }
}

// The casualty's place is the seed, so a call has the same hills whenever it's looked at.
fn hills_round(casualty: Point, sheet: Sheet) -> land.Land {
  land.invent(u32.wrap(casualty.east * 40_503 + casualty.north), terrain.spot_of(casualty, sheet))
}
