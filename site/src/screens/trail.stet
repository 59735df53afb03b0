// Draws an outcome on the map: the right square, and the way back to it from where the team went.
import ../map/camera { frame }
import ../map/label { Label }
import ../map/marks { Casualty, Corner, Line, Overlay, Pin, Square }
import ../map/viewport
import ../rules/grid { Point, Reference }
import ../rules/marking { Answer, Miss, Verdict }
import ../rules/question { Question }
import ../wording
import ./labelling

pub view Trail(question: Question, answer: Answer?, verdict: Verdict) {
  live right = question.reference()
  live boxes = labelling.lay_out(label.measured, question, verdict)

  <Overlay>
    <Bearings reference={@right}/>
    <Square reference={@right} class="is-right"/>
    if verdict is :missed(miss) { <WayBack casualty={question.casualty} miss={miss}/> }
  </Overlay>
  <Corner reference={@right}/>
  <Casualty point={question.casualty}/>
  for leg in labelling.long_legs(viewport.view, verdict) key leg.slip {
    <Label name={:slip(leg.slip)} boxes={@boxes} class="for-slip">
      {leg.slip.title} <b>{wording.distance(leg.metres())}</b>
    </Label>
  }
  if verdict is :missed(miss) {
    <Pin point={miss.team}/>
    <Label name={:team} boxes={@boxes} class="for-team">
      "Team " <b>{miss.made.text()}</b>
    </Label>
  } else if answer is some(:pin(pin)) {
    <Pin point={pin}/>
  }
  <Label name={:casualty} boxes={@boxes} class="for-casualty">
    "Casualty " <b>{@right.text()}</b>
  </Label>
}

// The two lines that a reference names, followed in from the margins to the corner where they meet.
view Bearings(reference: Reference) {
  live (x, y) = viewport.view.corner_of(reference)

  if viewport.view.shows(reference.middle()) {
    <line class="bearing" x1={@x} y1={frame} x2={@x} y2={@y}/>
    <line class="bearing" x1="0" y1={@y} x2={@x} y2={@y}/>
  }
}

view WayBack(casualty: Point, miss: Miss) {
  for leg in miss.legs key leg.slip {
    if leg.made != miss.made { <Square reference={leg.made} class="is-between"/> }
    <Stretch from={leg.to} to={leg.from}/>
  }
  if miss.legs.is_empty() { <Stretch from={miss.team} to={casualty}/> }
  <Square reference={miss.made} class="is-wrong"/>
}

view Stretch(from: Point, to: Point) {
  <Line from={from} to={to} class="casing"/>
  <Line from={from} to={to} class="way-back"/>
}
