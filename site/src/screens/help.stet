// How to work the map, for while a call is open.
import ../rules/question { Question }

pub view MapHelp(question: Question) {
  <section class="help" aria-label="Using the map">
    <h3>"Using the map"</h3>
    <p class="hint">
      if question.task == :plot and question.precision != :four {
        "Tap roughly, and the map closes in. Tap again to move the pin. "
      } else if question.task == :plot {
        "Tap to drop the pin, and again to move it. "
      }
      "Drag to look around, and scroll or pinch to zoom."
    </p>
    if question.has_tenths() {
      <p class="hint">
        "Judge the tenths by eye, or bring out the romer. Tap to put its corner there, or drag it. "
        "The last mark before each grid line is that half's third figure."
      </p>
    }
    if question.task == :read and question.has_tenths() {
      <p class="hint keys">
        "Or "
        <kbd>"Tab"</kbd>
        " to the map, and move the romer with the arrow keys. Hold "
        <kbd>"Shift"</kbd>
        " for longer steps."
      </p>
    }
    if question.task == :plot {
      <p class="hint keys">
        "Or move the pin" if question.has_tenths() { ", and the romer," }
        " with the arrow keys, zoom with " <kbd>"+"</kbd> " and " <kbd>"-"</kbd>
        " for finer steps, and send with " <kbd>"Enter"</kbd> "."
        if question.map == :paper { " Hold " <kbd>"Shift"</kbd> " for longer steps." }
      </p>
    }
  </section>
}
