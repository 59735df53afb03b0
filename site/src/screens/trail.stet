// Draws an outcome on the map: the right square, and the way back to it from where the team went.
import ../map/camera { frame }
import ../map/marks { Casualty, Corner, Line, Overlay, Pin, Square, Tag }
import ../map/placed { Placed }
import ../map/viewport
import ../rules/grid { Point, Reference }
import ../rules/marking { Answer, Leg, Miss, Verdict }
import ../rules/question { Question }
import ../wording

pub view Trail(question: Question, answer: Answer?, verdict: Verdict) {
  live right = question.reference()

  <Overlay>
    <Bearings reference={@right}/>
    <Square reference={@right} class="is-right"/>
    if verdict is :missed(miss) { <WayBack casualty={question.casualty} miss={miss}/> }
  </Overlay>
  <Corner reference={@right}/>
  <Casualty point={question.casualty}/>
  if verdict is :missed(miss) {
    // A pin stands up from its point, so it counts as above even when it's a little below.
    is_team_above = F64(miss.team.north - question.casualty.north) > -0.06 * viewport.view.span
    for leg in miss.legs key leg.slip { <LegLabel leg={leg}/> }
    <Pin point={miss.team}/>
    <Tag point={miss.team} is_above={is_team_above} class="for-team">
      "Team " <b>{miss.made.text()}</b>
    </Tag>
    <CasualtyTag right={@right} point={question.casualty} is_above={not is_team_above}/>
  } else {
    if answer is some(:pin(pin)) { <Pin point={pin}/> }
    <CasualtyTag right={@right} point={@right.corner()} is_above={false}/>
  }
}

view CasualtyTag(right: Reference, point: Point, is_above: Bool) {
  <Tag point={point} is_above={is_above} class="for-casualty">
    "Casualty " <b>{right.text()}</b>
  </Tag>
}

// The two lines that a reference names, followed in from the margins to the corner where they meet.
view Bearings(reference: Reference) {
  live corner = reference.corner()
  live x = viewport.view.x_of(F64(@corner.east))
  live y = viewport.view.y_of(F64(@corner.north))

  if viewport.view.shows(reference.middle()) {
    <line class="bearing" x1={@x} y1={frame} x2={@x} y2={@y}/>
    <line class="bearing" x1="0" y1={@y} x2={@x} y2={@y}/>
  }
}

view WayBack(casualty: Point, miss: Miss) {
  for leg in miss.legs key leg.slip {
    if leg.made != miss.made { <Square reference={leg.made} class="is-between"/> }
    <Stretch from={leg.to} to={leg.from}/>
  }
  if miss.legs.is_empty() { <Stretch from={miss.team} to={casualty}/> }
  <Square reference={miss.made} class="is-wrong"/>
}

view Stretch(from: Point, to: Point) {
  <Line from={from} to={to} class="casing"/>
  <Line from={from} to={to} class="way-back"/>
}

// A leg is labelled only while it's long enough on the screen to have room for that.
view LegLabel(leg: Leg) {
  live middle = Point {
    east: (leg.from.east + leg.to.east) / 2,
    north: (leg.from.north + leg.to.north) / 2,
  }

  if F64(leg.metres()) > viewport.view.span * 0.36 {
    <Placed point={@middle}>
      <span class="leg-label">{leg.slip.title} <b>{wording.distance(leg.metres())}</b></span>
    </Placed>
  }
}
