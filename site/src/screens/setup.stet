// The choices for a call-out, and the button that starts one.
import icons { Icon }
import ../drill
import ../rules/callout { Level }
import ../rules/question { MapKind }
import ../settings

const levels: List<(Level, Text)> = [
  (:mixed, "Mixed"), (:only(:four), "Four"), (:only(:six), "Six"), (:only(:eight), "Eight"),
]

pub view Setup() {
  <div class="setup">
    <span id="map-label">"Map"</span>
    <div class="segmented" role="group" aria-labelledby="map-label">
      for map in MapKind.all {
        <button aria-pressed={map == settings.map} on.click={settings.choose_map(map)}>
          {map.title}
        </button>
      }
    </div>
    <span id="figures-label">"Figures"</span>
    <div class="segmented" role="group" aria-labelledby="figures-label">
      for (level, name) in levels key name {
        <button aria-pressed={level == settings.level} on.click={settings.choose_level(level)}>
          {name}
        </button>
      }
    </div>
    if settings.map == :paper {
      <p class="hint">"Paper has no eight-figure calls. Eight and Mixed give six instead."</p>
    }
    <label>
      <input
        type="checkbox"
        role="switch"
        checked={settings.is_timed}
        on.change={settings.choose_timing(checked)}
      />
      "Against the clock"
    </label>
    <button class="primary" on.click={drill.start()}>
      "Start a call-out" <Icon name={icons.arrow_right}/>
    </button>
  </div>
}
