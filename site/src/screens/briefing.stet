// The first screen.
import ./setup { Setup }

pub view Briefing() {
  <section class="radio" aria-label="Briefing">
    <p>
      "Ten calls come over the radio. Turn figures into a pin, and places into figures. "
      "When you miss, the drill works back to the slip that did it."
    </p>
    <Setup/>
  </section>
}
