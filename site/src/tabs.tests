// Opens the page, for the tests of every module. volunteer.tests then works it.
import test_tabs { BrowserTab, open_blank_tab, wait }
import ./rules/question { Task }
import ./rules/saves { Saved, board_json, due }
import ./rules/slips { Slip }
import ./volunteer { answer_rightly }

// Every frame has to be drawn, so fewer make the tests quicker. A flight of the map takes 0.8 s
// from its first frame, and this is the fewest at which it's over in the second that a test waits.
const frames_a_second = 5

pub data Device { width: Int, height: Int, has_touch: Bool = false }

pub const phone = Device { width: 360, height: 700, has_touch: true }

// The first screen, after these buttons have been clicked. With no `board`, the tab has whatever
// the test's other tabs have saved.
pub fn opened(choices: [Str] = [], board: [Saved] = [], device: Device? = none) -> BrowserTab {
  tab = open_blank_tab()
  if device is some(screen) {
    if screen.has_touch { tab.add_touch_screen() }
    tab.resize(screen.width, screen.height)
  }

  if not board.is_empty() { save_board(tab, board) }
  tab.visit("/")
  tab.set_frame_rate(frames_a_second)
  for choice in choices { tab.click(choice) }
  tab
}

// The same, at the first call of a call-out.
pub fn called_out(choices: [Str] = [], board: [Saved] = [], device: Device? = none) -> BrowserTab {
  tab = opened(choices, board, device)
  tab.click("Start a call-out")
  tab
}

// The second call is always one to read, at four figures.
pub fn asked_to_read() -> BrowserTab {
  tab = called_out()
  answer_rightly(tab)
  tab.click("Next call")
  tab
}

// The first call is a retest of this slip, and its map has settled.
pub fn retested_on_paper(slip: Slip, task: Task, level: Str = "Six") -> BrowserTab {
  tab = called_out([level, "Paper map"], [due(slip, task)])
  wait(2s)
  tab
}

// Saves a board as another tab would.
pub fn save_board(tab: BrowserTab, board: [Saved], is_heard: Bool = true) {
  tab.store(:local, "recalls", board_json(board), is_heard: is_heard)
}
