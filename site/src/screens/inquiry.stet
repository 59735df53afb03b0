// Works back from where the team went to where it should have gone.
import icons { Icon }
import ../explaining
import ../rules/diagnosis { also_fits }
import ../rules/grid { Reference }
import ../rules/marking { Miss }
import ../rules/question { Question }
import ../rules/slips { Slip }
import ../wording

pub view Inquiry(question: Question, miss: Miss) {
  <section class="inquiry" aria-label="Working back">
    <h3>"Working back"</h3>
    <ul class="tests">
      for slip in Slip.all if slip.is_in_play(question.has_tenths()) {
        <SlipTest
          slip={slip}
          is_made={miss.legs.any(leg => leg.slip == slip)}
          would_fit={miss.legs.any(leg => also_fits(question, leg.slip, leg.made) == slip)}
        />
      }
    </ul>
    <WorkingBack question={question} miss={miss}/>
  </section>
}

pub view WorkingBack(question: Question, miss: Miss) {
  <ol class="trail">
    <Stop reference={miss.made} class="is-missed">
      if question.task == :plot { "Your pin's square" } else { "What you sent" }
    </Stop>
    for leg in miss.legs.reversed() key leg.slip {
      <li class="cause">
        <h4>{leg.slip.title} <small>" {wording.distance(leg.metres())}"</small></h4>
        <p>{explaining.what_happened(question.task, miss, leg)}</p>
        if also_fits(question, leg.slip, leg.made) is some(other) {
          <p>{explaining.would_fit(other)}</p>
        }
        <p class="hint">{explaining.advice(leg.slip)}</p>
      </li>
      if leg.meant != question.reference() {
        <Stop reference={leg.meant} class="is-halfway">"With that undone"</Stop>
      }
    }
    if miss.legs.is_empty() {
      <li class="cause">
        <h4>
          "None of the {if question.has_tenths() { "five" } else { "four" }} slips leads there"
        </h4>
        <p>{explaining.miscount(question.reference(), miss.made)}</p>
        <p class="hint">"Find the numbered line first, and count on from it."</p>
      </li>
    }
    <Stop reference={question.reference()} class="is-found">"The casualty"</Stop>
  </ol>
}

view SlipTest(slip: Slip, is_made: Bool, would_fit: Bool) {
  <li class.is-made={is_made}>
    <Icon
      name={
        if is_made {
          icons.triangle_alert
        } else if would_fit {
          icons.circle_question_mark
        } else {
          icons.minus
        }
      }
    />
    {slip.title}
    <span class="sr-only">
      if is_made { "(made)" } else if would_fit { "(would fit too)" } else { "(ruled out)" }
    </span>
  </li>
}

view Stop(reference: Reference, children: view(), ...li) {
  <li class="stop" ...><b>{reference.text()}</b> " " children()</li>
}
