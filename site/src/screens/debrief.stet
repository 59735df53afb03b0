// The end of a call-out: how it went, and a log from which any call can be put back on the map.
import fields
import icons { Icon }
import extra/data_table { column }
import ../drill
import ../explaining
import ../rules/callout { CallOut }
import ../rules/report { Report }
import ../wording
import ./verdict { outcome_name }

pub view Summary(run: CallOut) {
  <section class="radio" aria-label="Debrief">
    <p class="message">
      <Icon name={icons.clipboard_list}/><span>{summary(run)}</span>
    </p>
    <div class="answer">
      <h2 id="outcome" tabindex="-1" autofocus>"{run.found()} of {callout.length} found"</h2>
      <button class="primary" on.click={drill.start(practised: run.practised)}>
        "Go out again"
      </button>
    </div>
  </section>
}

fn summary(run: CallOut) -> Text {
  if run.found() == callout.length { return "Everyone's off the hill, and not a step was wasted." }
  if run.metres_astray() == 0 {
    return "Nobody was sent astray, but not every call was in time."
  }

  total = "The team was sent {wording.distance(run.metres_astray())} astray in all."
  slip = run.costliest_slip() else return total
  "{total} Your costliest slip was {slip.title.lower_ascii()}."
}

data Entry { number: Int, reference: Text, outcome: Text, astray: Int }
Entry is fields.Fields

const columns = [
  column("number", "Call"),
  column("reference", "Casualty", sortable: false),
  column("outcome", "Outcome"),
  column("astray", "Astray", numeric: true),
]

// `shown` is the position of the report that's on the map.
pub view Log(reports: List<Report>, shown: Int) {
  live entries = List.filled_by(reports.size, i => entry_for(i + 1, reports[i]))
  live table = data_table.table(@entries, entry => "{entry.number}", columns)

  <section class="log">
    <h3>"The log" <small>" Choose a call to see it again."</small></h3>
    <data_table.Table table={@table} label="The log" cards={false}>
      view cell(entry, field) {
        match field {
          "reference" => <button
            class="row-link link"
            aria-label="Show call {entry.number}, at {entry.reference}"
            aria-current={entry.number == shown + 1}
            on.click={
              drill.review(entry.number - 1)
              Window.scroll_into_view("map")
            }
          >
            {entry.reference}
          </button>
          "outcome" => <span class="toned is-{outcome_name(reports[entry.number - 1])}">
            {entry.outcome}
          </span>
          "astray" => if entry.astray > 0 { {wording.distance(entry.astray)} }
          else => "{entry.number}"
        }
      }
    </data_table.Table>
  </section>
}

fn entry_for(number: Int, report: Report) -> Entry {
  outcome: Text = match report.verdict {
    :found => "Found"
    :unanswered => "Too late"
    :missed(miss) => explaining.cause(miss)
  }

  reference = report.call.question.reference().text()
  Entry { number, reference, outcome, astray: report.metres_astray() }
}
