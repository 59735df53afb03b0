// The romer: a see-through scale of tenths, and where it's lying on the map.
import ../rules/grid { Point }
import ../rules/sheet { Sheet }
import ../settings
import ./camera { frame }
import ./marks { Overlay }
import ./viewport

// It's none while the romer is away.
pub var corner: Point? = none

// These two start over with each call.
pub var has_been_out = false
var left_at: Point? = none

pub fn start_over() { (@corner, @has_been_out, @left_at) = (none, false, none) }

// It's never told where the casualty is, so it can't find them by itself.
pub fn bring_out(sheet: Sheet, pin: Point?) {
  (east, north) = viewport.destination.off_middle()
  known = if pin is none { @left_at } else { pin }
  @corner = if known is some(place) and viewport.destination.holds(place) {
    place
  } else {
    sheet.nearest(east, north)
  }

  @has_been_out = true
}

pub fn toggle(sheet: Sheet, pin: Point?) {
  if @corner is none { bring_out(sheet, pin) } else { (@corner, @left_at) = (none, @corner) }
  settings.choose_romer(@corner is not none)
}

// Does nothing while the romer is away.
pub fn move_to(place: Point) {
  if @corner is not none { @corner = place }
}

pub view Romer(at: Point) {
  live x = viewport.view.position_of(at).0
  live y = viewport.view.position_of(at).1
  live arm = 1000.0 * viewport.view.scale()

  <Overlay class="romer">
    <rect x={@x - @arm} y={@y} width={@arm} height={@arm}/>
    <path d="M{@x - @arm} {@y}H{@x}V{@y + @arm}"/>
    for tenth in 1..=10 {
      along = @arm * F64(tenth) / 10.0
      length = if tenth % 5 == 0 { 30.0 } else { 17.0 }
      <line class="west" x1={@x - along} y1={@y} x2={@x - along} y2={@y + length}/>
      <line class="south" x1={@x} y1={@y + along} x2={@x - length} y2={@y + along}/>
    }
  </Overlay>
  <div
    class="romer-numbers"
    aria-hidden="true"
    style.right="{100.0 - percent(@x)}%"
    style.top="{percent(@y)}%"
    style.width="{percent(@arm)}%"
  >
    <span class="zero">"0"</span>
    for tenth in 1..=10 {
      is_minor = tenth is not 2 | 4 | 6 | 8
      <span class="west" class.minor={is_minor} style.right="{tenth * 10}%">"{tenth}"</span>
      <span class="south" class.minor={is_minor} style.top="{tenth * 10}%">"{tenth}"</span>
    }
  </div>
}

fn percent(units: F64) -> F64 { (units * 100.0 / frame).round_to(3) }
