// These need a real browser, for its layout and its Web Audio.
import test_tabs { becomes_true, css, open_tab }

with test_tabs

test "the longest bar and the longest label fit a phone, a tablet and a laptop" {
  set_time_limit(120s)
  tab = open_tab("/?order={"LLLLLLLLLLLLLLLL.".repeat(4)}five_four_32.sunny")
  tab.type("Today's specials", "Blue Plate Rock")
  tab.click("9/4")
  for width in [340, 390, 660, 800, 1080, 1280] {
    tab.resize(width, 800)
    expect not tab.overflows_horizontally(css("html"))
    expect not tab.overflows_horizontally(css(".panel"))
    expect not tab.bounding_box(css(".tool-pad")).overlaps(tab.bounding_box(css(".old-bar")))
  }
}

test "the real speaker starts, stops and starts again" {
  set_time_limit(120s)
  tab = open_tab("/")
  for label in ["Shell on 4a: rest", "Play", "Stop", "Play"] { tab.click(label) }
  expect tab.is_visible("Stop")
}

// Chromium ignores more than 200 changes of address in ten seconds.
test "the address keeps up with a tempo that's swept to and fro" {
  set_time_limit(120s)
  tab = open_tab("/?bpm=50")
  expect tab.bounding_box("Tempo").width > 0.0  // Asking for layout moves the test to Chromium.
  tab.focus("Tempo")
  for (key, presses) in [("right", 130), ("left", 120)] {
    for _ in 0..presses { tab.press(key) }
  }

  tab.reload()
  expect tab.value("Tempo") == "60"
}

test "random use never breaks the page" {
  set_time_limit(180s)
  open_tab("/").run_random_steps(60)
}
