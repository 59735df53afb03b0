// The time that's left to answer a call in.
import ./rules/grid { Precision }
import ./rules/question { MapKind, Question }

const tick = 250ms

table time_allowed(precision: Precision, map: MapKind) -> Duration {
  :four  | _         => 30s
  :six   | :training => 45s
  :six   | :paper    => 60s
  :eight | _         => 75s
}

var allowed = 1s
var left = 1s

pub live seconds_left = @left.ms().ceil_div(1000)
pub live share_left = F64(@left.ms()) / F64(@allowed.ms())

// Returns once the time is up. None of it passes while the page is out of sight.
pub fn run_out(question: Question) {
  @allowed = time_allowed(question.precision, question.map)
  @left = @allowed
  while @left > 0s {
    await sleep(tick)
    if Window.is_visible() { @left -= tick }
  }
}
