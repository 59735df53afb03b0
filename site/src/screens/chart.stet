// The map, with whatever belongs on it at this stage of the drill.
import ../daylight
import ../drill
import ../land/land
import ../map/map { MapFrame }
import ../map/marks { Casualty, Overlay, Pin, Square }
import ../map/terrain
import ../rules/call { Call }
import ../rules/grid { Point, Reference }
import ../rules/report { Report }
import ../rules/sheet { Sheet }
import ./trail { Trail }

// `report` is none while the call is open.
pub view Chart(call: Call, report: Report?) {
  live hills = hills_round(call.question.casualty, call.sheet)
  live is_plotting = report is none and call.question.task == :plot
  live precision = call.question.precision

  <MapFrame
    land={@hills}
    sheet={call.sheet}
    subject={if @is_plotting { drill.pin } else { some(call.question.casualty) }}
    pin_precision={if @is_plotting { some(@precision) } else { none }}
    is_typing={report is none and not @is_plotting}
    has_romer={report is none and call.question.has_tenths()}
    on.pin={drill.move_pin(value)}
    on.enter={drill.send()}
  >
    if report is none and drill.is_timed {
      <div class="dusk" style.opacity={max(1.0 - 2.0 * daylight.share_left, 0.0)}></div>
    }
    if report is some(marked) {
      <Trail question={call.question} answer={marked.answer} verdict={marked.verdict}/>
    } else if not @is_plotting {
      <Casualty point={call.question.casualty}/>
    } else if drill.pin is some(pin) {
      if call.question.map == :training {
        <Overlay><Square reference={Reference.to(pin, @precision)} class="chosen"/></Overlay>
      }
      <Pin point={pin}/>
    }
  </MapFrame>
}

// The casualty's place is the seed, so a call has the same hills whenever it's looked at.
fn hills_round(casualty: Point, sheet: Sheet) -> land.Land {
  land.invent(u32.wrap(casualty.east * 40_503 + casualty.north), terrain.spot_of(casualty, sheet))
}
