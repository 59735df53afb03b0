// The call that's waiting for an answer.
import icons { Icon }
import ../daylight
import ../drill
import ../rules/question { Question }
import ../wording

pub view Asking(question: Question) {
  live side = wording.round_distance(question.precision.side())

  <form class="radio" aria-label="The call" on.submit={drill.send()}>
    match question.task {
      :plot => <Plotting question={question}/>
      :read => <Reading question={question}/>
    }
    if drill.unclear is some(why) {
      <p class="hint say-again" role="alert">{wording.say_again(question, why)}</p>
    } else if question.task == :plot {
      <p class="hint">"Put a pin anywhere in that {@side} square."</p>
    } else {
      <p class="hint">"Name the {@side} square that the red cross is in."</p>
    }
    if drill.is_timed { <Daylight/> }
  </form>
}

// Moving the map takes the focus from the field, so a key that's typed elsewhere is sent to it.
pub fn catch_typing(event: KeyEvent) {
  :asking(call) = drill.stage else return
  is_shortcut = event.ctrl or event.meta or event.alt
  if call.question.task != :read or event.in_text_field or is_shortcut { return }
  if event.key == " " and not Window.find("button:focus", "").is_empty() { return }
  drill.type_figures(with_key(drill.typed, event.key) else return)
  event.prevent_default()
  Window.focus("figures")
}

// Returns none if the key is no part of an answer. A hyphen is left to the map, which zooms out.
fn with_key(take typed: Text, key: Str) -> Text? {
  match key {
    "Backspace" => _ = typed.pop()
    " " | "," | "." | "/" => typed.add(key)
    _ if key.parse_digits(10) is not none => typed.add(key)
    else => return none
  }

  typed
}

view Daylight() {
  <div class="daylight" class.is-failing={daylight.seconds_left <= 10}>
    <div><i style.width="{(daylight.share_left * 100.0).round_to(1)}%"></i></div>
    <span role="timer">"{daylight.seconds_left} s of daylight"</span>
  </div>
}

view Plotting(question: Question) {
  <p class="message"><Icon name={icons.radio}/>"Control has {wording.casualty(question)} at"</p>
  <div class="answer">
    <h2 class="figures">{question.reference().text()}</h2>
    <button class="primary send">"Send the team"</button>
  </div>
}

view Reading(question: Question) {
  // On a phone, the keyboard would come up over the map before it had been read.
  var has_keyboard = not Window.matches_media("(pointer: coarse)")

  <p class="message">
    <Icon name={icons.radio}/>
    <span>
      "You're with {wording.casualty(question)}. Control wants "
      <strong>"{question.precision.name} figures"</strong>
      "."
    </span>
  </p>
  <div class="answer">
    <div class="field" style.--typed={drill.typed.char_count()}>
      <input
        id="figures"
        class="figures"
        aria-label="Grid reference"
        inputmode="numeric"
        autocomplete="off"
        maxlength="20"
        autofocus={@has_keyboard}
        value={drill.typed}
        on.input={drill.type_figures(value)}
      />
    </div>
    <button class="primary send">"Send the team"</button>
  </div>
}
