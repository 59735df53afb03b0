// Call-outs on the paper map.
import test_tabs { BrowserTab, css, open_blank_tab, open_tab, role, wait }
import ./volunteer { answer_rightly, halves }

with test_tabs

const no_eight = "Paper has no eight-figure calls. Eight and Mixed give six instead."

fn chosen(tab: BrowserTab) -> List<Text> { tab.texts(css(".setup [aria-pressed=true]")) }

fn timer(tab: BrowserTab) -> Text { tab.texts(role(:timer)).join("") }

test "old choices open on the training grid, and paper has six figures where that has eight" {
  set_time_limit(120s)
  tab = open_blank_tab()
  tab.store(:local, "settings", `{"level":{"only":"eight"},"is_timed":true}`)
  tab.visit("/")
  expect chosen(tab) == ["Training grid", "Eight"] and tab.is_checked("Against the clock")
  expect not tab.is_visible(no_eight)

  tab.click("Paper map")
  tab.reload()
  tab.set_frame_rate(2)
  expect chosen(tab) == ["Paper map", "Eight"] and tab.is_visible(no_eight)
  tab.click("Start a call-out")
  for number in 1..=10 {
    expect timer(tab) == "60 s of daylight" and tab.has_text(css(".radio .hint"), "100\u{a0}m")
    answer_rightly(tab)
    tab.click(if number < 10 { "Next call" } else { "Stand down" })
  }

  tab.click("Training grid")
  tab.click("Start a call-out")
  expect timer(tab) == "75 s of daylight" and halves(tab).0.size == 4
  answer_rightly(tab)
  tab.click("Next call")
  wait(1s)
  expect tab.is_visible("Lines every 10\u{a0}m")
}

test "a call-out keeps its map when another tab chooses the other" {
  tab = open_tab("/")
  tab.set_frame_rate(2)
  tab.click("Paper map")
  tab.click("Six")
  tab.click("Start a call-out")
  open_tab("/").click("Training grid")
  answer_rightly(tab)
  tab.click("Next call")
  expect timer(tab) == "60 s of daylight"
  tab.click("Stand down")
  expect chosen(tab) == ["Training grid", "Six"]
}
