// The time that's left to answer a call in.
import ./rules/grid { Precision }

const tick = 250ms

table time_allowed(precision: Precision) -> Duration {
  :four  => 30s
  :six   => 45s
  :eight => 75s
}

var allowed = 1s
var left = 1s

pub live seconds_left = @left.ms().ceil_div(1000)
pub live share_left = F64(@left.ms()) / F64(@allowed.ms())

// Returns once the time is up. None of it passes while the page is out of sight.
pub fn run_out(precision: Precision) {
  @allowed = time_allowed(precision)
  @left = @allowed
  while @left > 0s {
    await sleep(tick)
    if Window.is_visible() { @left -= tick }
  }
}
