// Helpers that work the page's controls. Those that read it back are in reading.tests.
import test_tabs { BrowserTab, css, wait }
import ./rules/groove { Voice }

// The label of the groove list.
pub const menu = "Today's specials"

// A place in the groove's grid.
pub fn cell(voice: Voice, step: Int) -> Text { css("#cell-{Int(voice)}-{step}") }

// A place in the new bar, such as the spatula's on "5&".
pub fn spot(voice: Voice, on: Str) -> Text { css("[aria-label^='New bar, {voice.name} on {on}:']") }

pub fn click_all(tab: BrowserTab, targets: [Text]) {
  for target in targets { tab.click(target) }
}

// This uses a finger, and so needs Chromium.
pub fn tap_all(tab: BrowserTab, targets: [Text]) {
  for target in targets { tab.tap(target) }
}

// The keys are written with spaces between them.
pub fn press_all(tab: BrowserTab, keys: Str) {
  for key in keys.split(' ') { tab.press(key) }
}

// Presses Copy link, and gives the link as an address that another tab can open.
pub fn copy_link(tab: BrowserTab) -> Text {
  tab.click("Copy link")
  copied = tab.copied() else panic("nothing was copied")
  expect copied.starts_with("http")
  "/?{copied.cut('?').1 else panic("the link has no order")}"
}

// The fake speaker's clock moves only at the end of a wait, so time has to pass in small pieces.
pub fn listen_for(time: Duration) {
  for _ in 0..time.ms() / 25 { wait(25ms) }
}
