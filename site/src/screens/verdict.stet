// How a call turned out.
import icons { Icon }
import ../drill
import ../explaining
import ../rules/report { Report }
import ../wording

pub view Outcome(report: Report) {
  live question = report.call.question

  // Someone who ran out of time may still be typing, and their keys mustn't press a button.
  live is_late = report.verdict is :unanswered

  <section class="radio is-{outcome_name(report)}" aria-label="The outcome">
    <p class="message">
      match report.verdict {
        :found => {
          <Icon name={icons.circle_check}/> "The team walked straight to the casualty."
        }
        :missed(miss) => {
          <Icon name={icons.footprints}/>
          <span>
            <strong>"{explaining.cause(miss)}."</strong>
            " The team searched too far {explaining.way_astray(@question, miss)}."
          </span>
        }
        :unanswered => {
          <Icon name={icons.moon}/> "The light went before the team could set off."
        }
      }
    </p>
    <div class="answer">
      <h2 id="outcome" tabindex="-1" autofocus={@is_late} on.keydown.space.prevent={}>
        {headline(report)}
      </h2>
      <button
        class="primary"
        autofocus={not @is_late}
        aria-describedby="outcome"
        on.keydown={if event.repeat { event.prevent_default() }}
        on.click={drill.go_on()}
      >
        if drill.run?.is_over() == true { "Debrief" } else { "Next call" }
      </button>
    </div>
    <p class="hint">
      "The casualty was at {@question.reference().text()}"
      if report.verdict is :missed(miss) {
        ", {wording.walking_time(miss.metres)} away on foot."
      } else {
        "."
      }
    </p>
  </section>
}

pub fn outcome_name(report: Report) -> Literal {
  match report.verdict {
    :found => "found"
    :missed(_) => "missed"
    :unanswered => "unanswered"
  }
}

fn headline(report: Report) -> Text {
  match report.verdict {
    :found => "Found"
    :missed(miss) => "{wording.distance(miss.metres)} astray"
    :unanswered => "Too late"
  }
}
