// Draws an outcome on the map: the right square, and the way back to it from where the team went.
import browser
import ../map/camera { frame }
import ../map/marks { Casualty, Corner, Line, Overlay, Pin, Square, Tag }
import ../map/placed { Placed }
import ../map/viewport
import ../rules/grid { Point, Reference }
import ../rules/marking { Answer, Leg, Miss, Verdict }
import ../rules/question { Question }
import ../wording
import ./labelling { Drawing, Label }

pub view Trail(question: Question, answer: Answer?, verdict: Verdict) {
  var side = 0
  var tag_height = 0
  live right = question.reference()
  live drawing = Drawing { camera: viewport.view, side: @side, tag_height: @tag_height }
  live labels = labelling.lay_out(@drawing, question, verdict)

  // The style sheets size both of these by the window.
  fn measure_map(element: Element) {
    ResizeObserver(_ => @side = height_of(element)).observe(element)
  }

  fn measure_tag(element: Element) {
    ResizeObserver(_ => @tag_height = height_of(element)).observe(element)
  }

  <Overlay on.mount={measure_map(element)}>
    <Bearings reference={@right}/>
    <Square reference={@right} class="is-right"/>
    if verdict is :missed(miss) { <WayBack casualty={question.casualty} miss={miss}/> }
  </Overlay>
  <Corner reference={@right}/>
  <Casualty point={question.casualty}/>
  for (leg, label) in @labels.legs key leg.slip { <LegLabel leg={leg} label={label}/> }
  if verdict is :missed(miss) and @labels.team is some(label) {
    <Pin point={miss.team}/>
    <Tag point={label.point} drop={label.rows.top - label.row} class="for-team">
      "Team " <b>{miss.made.text()}</b>
    </Tag>
  } else if answer is some(:pin(pin)) {
    <Pin point={pin}/>
  }
  <Tag
    point={@labels.casualty.point}
    drop={@labels.casualty.rows.top - @labels.casualty.row}
    class="for-casualty"
    on.mount={measure_tag(element)}
  >
    "Casualty " <b>{@right.text()}</b>
  </Tag>
}

fn height_of(element: Element) -> Int {
  element.get_bounding_client_rect().height.ceil().to_int_clamped()
}

// The two lines that a reference names, followed in from the margins to the corner where they meet.
view Bearings(reference: Reference) {
  live corner = reference.corner()
  live x = viewport.view.x_of(F64(@corner.east))
  live y = viewport.view.y_of(F64(@corner.north))

  if viewport.view.shows(reference.middle()) {
    <line class="bearing" x1={@x} y1={frame} x2={@x} y2={@y}/>
    <line class="bearing" x1="0" y1={@y} x2={@x} y2={@y}/>
  }
}

view WayBack(casualty: Point, miss: Miss) {
  for leg in miss.legs key leg.slip {
    if leg.made != miss.made { <Square reference={leg.made} class="is-between"/> }
    <Stretch from={leg.to} to={leg.from}/>
  }
  if miss.legs.is_empty() { <Stretch from={miss.team} to={casualty}/> }
  <Square reference={miss.made} class="is-wrong"/>
}

view Stretch(from: Point, to: Point) {
  <Line from={from} to={to} class="casing"/>
  <Line from={from} to={to} class="way-back"/>
}

view LegLabel(leg: Leg, label: Label) {
  <Placed point={label.point}>
    <span class="leg-label" style.top="{label.rows.middle() - label.row}px">
      {leg.slip.title} <b>{wording.distance(leg.metres())}</b>
    </span>
  </Placed>
}
