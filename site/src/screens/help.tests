import test_tabs { css }
import ../rules/question { Task }
import ../rules/saves { due }
import ../tabs { called_out }

with test_tabs

const looking = "Drag to look around, and scroll or pinch to zoom."

// What "Using the map" says, on the training grid.
fn help_with(task: Task, level: Str) -> List<Text> {
  tab = called_out([level], [due(:rounded_up, task)])
  tab.texts(css(".help p"))
}

test "the help for a plotting says whether a tap closes in" {
  (level, tapping) = each(
    ("Four", "Tap to drop the pin, and again to move it."),
    ("Six", "Tap roughly, and the map closes in. Tap again to move the pin."),
  )

  expect help_with(:plot, level)[0] == "{tapping} {looking}"
}

test "the help for a reading only says how to look around" {
  expect help_with(:read, each("Four", "Six")) == [looking]
}
