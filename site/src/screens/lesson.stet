// A map to try references out on before the drill, with a worked example of each slip.
import icons { Icon }
import ../drill
import ../land/land
import ../map/camera { frame }
import ../map/label { Label }
import ../map/map { MapFrame }
import ../map/marks { Corner, Overlay, Pin, Square }
import ../map/romer
import ../map/terrain
import ../map/viewport
import ../rules/grid { Half, Point, Precision, Reference }
import ../rules/marking { Verdict, mark }
import ../rules/question { Question }
import ../rules/sheet { Sheet }
import ../rules/slips { GridSlip, Slip }
import ../settings
import ../wording
import ./inquiry { WorkingBack }
import ./labelling
import ./trail { Trail }

const lesson_sheet = Sheet { west: 2, south: 3 }

const casualty = Point { east: 4470, north: 6230 }

live example = Question { task: :read, precision: :six, casualty, map: settings.map }

// What each slip makes of the example, whose right reference is 044 062.
table slipped(slip: Slip) -> Reference {
  :swapped_halves   => figures(62, 44, 3)
  :wrong_corner     => figures(45, 63, 3)
  :rounded_up       => figures(45, 62, 3)
  :dropped_zeros    => figures(44, 62, 2)
  :misjudged_tenths => figures(42, 62, 3)
}

fn figures(east: Size, north: Size, digits: grid.Digits) -> Reference {
  Reference { east: Half { number: east, digits }, north: Half { number: north, digits } }
}

var pin = casualty
var precision = Precision.four
var shown_slip: Slip? = none

// On paper, it takes the romer to tell rounding and the wrong corner from misjudged tenths.
live verdict: Verdict? =
  @shown_slip.map(slip => mark(@example, :figures(slipped(slip)), had_romer: true))

fn show_square(chosen: Precision) {
  (@precision, @shown_slip) = (chosen, none)
  viewport.work_on(@pin, chosen)
}

fn show_slip(slip: Slip) {
  if @shown_slip == slip { return show_square(@precision) }
  @shown_slip = slip
  Window.scroll_into_view("map")
  viewport.take_in(@verdict?.places(@example) else return, lesson_sheet, @example.precision)
}

fn show_romer() {
  show_square(:six)
  romer.bring_out(lesson_sheet, @pin)
  Window.scroll_into_view("map")
}

fn move_pin(point: Point) {
  @pin = point
  if @shown_slip is not none { show_square(@precision) }
}

fn start_over() {
  (@precision, @shown_slip) = (:four, none)
  viewport.unfold(lesson_sheet, settings.map)
  romer.start_over()
  if settings.map == :paper and settings.is_romer_out { romer.bring_out(lesson_sheet, @pin) }
}

pub view LessonChart() {
  live hills = land.invent(1, terrain.spot_of(casualty, lesson_sheet))

  task unfold {
    restart on settings.map

    start_over()
  }

  <MapFrame
    land={@hills}
    sheet={lesson_sheet}
    mode={:plotting(if @verdict is none { @pin } else { casualty }, @precision)}
    offers_romer={settings.map == :paper and @verdict is none}
    on.pin={move_pin(value)}
    on.enter={}
  >
    if @verdict is some(verdict) {
      <Trail question={@example} answer={none} verdict={verdict}/>
    } else {
      if romer.corner is none {
        <Route reference={Reference.to(@pin, @precision)}/>
      } else {
        <Overlay><Square reference={Reference.to(@pin, @precision)} class="is-right"/></Overlay>
      }
      <Pin point={@pin}/>
    }
  </MapFrame>
}

// The way to a square's corner: east along the bottom of the map, and then north.
view Route(reference: Reference) {
  live (x, y) = viewport.view.corner_of(reference)
  live floor = max(frame - 14.0, @y)

  <Overlay>
    <Square reference={reference} class="is-right"/>
    <path class="casing" d="M0 {@floor}H{@x}V{@y}"/>
    <path class="route eastward" d="M0 {@floor}H{@x}"/>
    <path class="route northward" d="M{@x} {@floor}V{@y}"/>
  </Overlay>
  <Corner reference={reference}/>
  if viewport.view.shows(reference.middle()) or viewport.view.holds(@pin) {
    <RouteLabels reference={reference}/>
  }
}

view RouteLabels(reference: Reference) {
  live boxes = labelling.lay_out_route(label.measured, reference, @pin)

  <Label name={:north} boxes={@boxes} class="northward">
    "then north to " <b>{reference.north.text()}</b>
  </Label>
  <Label name={:east} boxes={@boxes} class="eastward">
    "East to " <b>{reference.east.text()}</b>
  </Label>
}

pub view Lesson() {
  live heading = if @example.has_tenths() { "The five slips" } else { "The four slips" }

  <section aria-label="How a reference works">
    <h3>"How a reference works" <small>" Tap the map to try one."</small></h3>
    <div class="choices readings">
      for choice in Precision.all if settings.map.offers(choice) {
        reference = Reference.to(@pin, choice)
        <button
          aria-pressed={@shown_slip is none and choice == @precision}
          on.click={show_square(choice)}
        >
          <b>
            <span class="eastward">{reference.east.text()}</span>
            " "
            <span class="northward">{reference.north.text()}</span>
          </b>
          <small>"{wording.round_distance(choice.side())} square"</small>
        </button>
      }
    </div>
    <p class="hint">
      "Go " <b class="eastward">"east"</b> " first, then " <b class="northward">"north"</b>
      ". The figures name a point, and stand for the whole square to the north and east of it. Keep the zeros."
    </p>
  </section>
  if settings.map == :paper { <RomerLesson reference={Reference.to(@pin, :six)}/> }
  <section aria-label={@heading}>
    <h3>{@heading} <small>" See where each sends the team."</small></h3>
    <div class="choices slips">
      for slip in Slip.all if slip.is_in_play(@example.has_tenths()) {
        <button aria-pressed={slip == @shown_slip} on.click={show_slip(slip)}>{slip.title}</button>
      }
    </div>
  </section>
  if @verdict is some(:missed(miss)) { <WorkingBack question={@example} miss={miss}/> }
  if @shown_slip is some(shown) and GridSlip.of(shown) is some(slip) {
    <button class="practise" on.click={drill.start(practised: slip)}>
      "Practise this slip" <Icon name={icons.arrow_right}/>
    </button>
  }
}

view RomerLesson(reference: Reference) {
  <section class="romer-lesson" aria-label="How the romer works">
    <h3>"How the romer works" <small>" Tap the map, or drag it."</small></h3>
    <p class="hint">
      <b>"To read,"</b>
      " put its corner on the place, and take the last mark before each line. At the pin, "
      "{crossing(reference.east)} of the west arm, which gives "
      <b class="eastward">{reference.east.text()}</b>
      ", and {crossing(reference.north)} of the south arm, which gives "
      <b class="northward">{reference.north.text()}</b> "."
    </p>
    <p class="hint">
      <b>"To plot {reference.text()},"</b>
      " slide it until {crossing(reference.east)}, and {crossing(reference.north)}. The pin goes to its corner."
    </p>
    <div class="choices"><button on.click={show_romer()}>"Show it on the pin"</button></div>
  </section>
}

// Where a six-figure half's kilometre line crosses the romer's arm.
fn crossing(half: Half) -> Text {
  tenth = half.number % 10
  "line {half.text()[..2]} falls between marks {tenth} and {tenth + 1}"
}
