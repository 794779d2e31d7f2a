// These need a real browser, for its layout and its Web Audio.
import test_tabs { becomes_true, css, open_tab }

with test_tabs

test "the longest bar fits a phone, a tablet and a laptop" {
  set_time_limit(120s)
  tab = open_tab("/")
  tab.click("9/4")
  for width in [340, 390, 660, 800, 1080, 1280] {
    tab.resize(width, 800)
    expect not tab.overflows_horizontally(css("html"))
    expect not tab.overflows_horizontally(css(".panel"))
    expect not tab.bounding_box(css(".tool-pad")).overlaps(tab.bounding_box(css(".old-bar")))
  }
}

test "the real speaker starts, stops and starts again" {
  set_time_limit(120s)
  tab = open_tab("/")
  for label in ["Shell on 4a: rest", "Play", "Stop", "Play"] { tab.click(label) }
  expect tab.is_visible("Stop")
}

test "random use never breaks the page" {
  set_time_limit(180s)
  open_tab("/").run_random_steps(60)
}
