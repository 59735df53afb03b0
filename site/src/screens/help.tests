import test_tabs { css }
import ../volunteer { about_to_retest }

with test_tabs

const looking = "Drag to look around, and scroll or pinch to zoom."

// What "Using the map" says, on the training grid.
fn help_with(task: Str, level: Str) -> List<Text> {
  tab = about_to_retest("rounded_up", task, level)
  tab.click("Start a call-out")
  tab.texts(css(".help p"))
}

test "the help for a plotting says whether a tap closes in" {
  (level, tapping) = each(
    ("Four", "Tap to drop the pin, and again to move it."),
    ("Six", "Tap roughly, and the map closes in. Tap again to move the pin."),
  )

  expect help_with("plot", level)[0] == "{tapping} {looking}"
}

test "the help for a reading only says how to look around" {
  expect help_with("read", each("Four", "Six")) == [looking]
}
