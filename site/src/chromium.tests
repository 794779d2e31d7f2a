// These need a real browser, for its layout and its Web Audio.
import test_tabs { css, open_blank_tab, open_tab }
import ./driving { click_all, menu, tap_all }
import ./reading { new_lane }

with test_tabs

test "the longest bar and the longest label fit a phone, a tablet and a laptop" {
  set_time_limit(120s)
  tab = open_tab("/?order={"LLLLLLLLLLLLLLLL.".repeat(4)}five_four_32.sunny")
  tab.type(menu, "Blue Plate Rock")
  tab.click("9/4")
  for width in [340, 390, 660, 800, 1080, 1280] {
    tab.resize(width, 800)
    expect not tab.overflows_horizontally(css("html"))
    expect not tab.overflows_horizontally(css(".panel"))
    expect not tab.bounding_box(css(".tool-pad")).overlaps(tab.bounding_box(css(".old-bar")))
  }
}

test "the real speaker starts, stops and starts again" {
  set_time_limit(120s)
  tab = open_tab("/")
  click_all(tab, ["Shell on 4a: rest", "Play", "Stop", "Play"])
  expect tab.is_visible("Stop")
}

// Chromium ignores more than 200 changes of address in ten seconds.
test "the address keeps up with a tempo that's swept to and fro" {
  set_time_limit(120s)
  tab = open_tab("/?bpm=50")
  expect tab.bounding_box("Tempo").width > 0.0  // Asking for layout moves the test to Chromium.
  tab.focus("Tempo")
  for (key, presses) in [("right", 130), ("left", 120)] {
    for _ in 0..presses { tab.press(key) }
  }

  tab.reload()
  expect tab.value("Tempo") == "60"
}

test "random use never breaks the page" {
  set_time_limit(180s)
  open_tab("/").run_random_steps(60)
}

test "on a phone, a finger can season the far end of a bar of 9/4" {
  set_time_limit(120s)
  tab = open_tab("/")
  tab.resize(390, 844)
  tab.tap("9/4")

  // A tap near the end of the picture brings up that part of the close-up, and changes nothing.
  picture = tab.bounding_box(css(".new-bar"))
  tab.finger_down(css(".new-bar"), picture.width * 33.5 / 36.0, picture.height * 0.9)
  tab.finger_up()
  target = tab.bounding_box(css("#spot-3-33"))
  expect tab.is_focused(css("#spot-3-33")) and tab.is_disabled("Undo")
  expect target.width >= 36.0 and target.height >= 36.0 and target.x + target.width <= 390.0

  tap_all(tab, ["Add loud", css("#spot-3-35"), "Drop", css("#spot-1-26"), "Move"])
  tap_all(tab, [css("#spot-2-24"), css("#spot-2-25"), "Rescue", "Rescue the spatula from 4&"])

  tab.tap(css("#spot-1-31"))
  expect ["spatula", "shell", "toaster"].map(voice => Text(new_lane(tab, voice)[24..]))
    == ["-m--s-sss-s-", "-l----------", "-----------l"]
  expect not tab.overflows_horizontally(css("html"))
  tab.tap("Done")
  expect tab.count(css(".spot")) == 0
}

test "on a phone, Steady spatula fits a finger, and its answer is in sight below an open close-up" {
  set_time_limit(120s)
  tab = open_tab("/")
  tab.resize(390, 664)
  tap_all(tab, ["2+3", css(".recipe-scrambled"), "Drop", "Steady spatula"])
  expect new_lane(tab, "spatula") == "m-s-m-s-m-s-s-m-s-s-"
  button = tab.bounding_box("Steady spatula")
  expect button.height >= 36.0 and button.x >= 0.0 and button.x + button.width <= 390.0
  expect not tab.overflows_horizontally("Steady spatula")
  tab.tap("Steady spatula")
  answer = tab.bounding_box(css(".objection", text: "The spatula is steady already."))
  expect 0.0 <= answer.y and answer.y + answer.height <= 664.0
}

test "with a mouse, a click on the picture picks that hit up, and the buttons lie over their steps" {
  set_time_limit(120s)
  tab = open_tab("/")
  tab.set_reduced_motion(true)  // The hits would still be sliding as they were measured.
  tab.click("5/8")
  picture = tab.bounding_box(css(".new-bar"))
  tab.point_at(css(".new-bar"), picture.width * 8.5 / 20.0, picture.height * 0.6)
  tab.pointer_down()
  tab.pointer_up()
  expect tab.has_text(css(".advice"), "The shell crack on 5 can go on any step from 4& to 5&.")
  button = tab.bounding_box(css("#spot-2-8"))
  drawn = tab.bounding_boxes(css(".serving.voice-shell"))[1]
  expect (button.x - drawn.x).abs() < 1.0 and (button.y - drawn.y).abs() < 1.0
}

test "on a phone, Play and Stop are in sight from the top of the bars to the end of the close-up" {
  set_time_limit(120s)
  tab = open_tab("/")
  tab.resize(390, 664)
  play = css(".board .play")
  for (place, label) in [(css("#cell-0-1"), "Play"), ("Drop", "Stop"), (css("#spot-3-1"), "Play")] {
    tab.tap(place)
    box = tab.bounding_box(play)
    expect 0.0 <= box.y <= 664.0 - box.height and tab.texts(play) == [label]
    tab.tap(play)
  }
}

test "in 9/4, the first and last hits of a group stay on their plate" {
  set_time_limit(120s)
  tab = open_tab("/?order={"LLLLLLLLLLLLLLLL.".repeat(4)}nine_four_2223.scrambled")
  click_all(tab, ["Add loud", css("#spot-0-7"), css("#spot-3-35")])
  for width in [340, 390, 800, 1280] {
    tab.resize(width, 800)
    plates = tab.bounding_boxes(css(".plate"))
    for hit in tab.bounding_boxes(css(".serving .glyph")) {
      expect plates.any(it => it.x + 2.0 <= hit.x and hit.x + hit.width <= it.x + it.width - 2.0)
    }
  }
}

test "the chant's words stand apart, and their syllables don't" {
  set_time_limit(120s)
  tab = open_tab("/")
  tab.click("9/4")
  expect tab.texts(css(".speech p")) == ["BAcon PANcake COFfee MARmalade"]
  for width in [390, 1280] {
    tab.resize(width, 800)
    boxes = tab.bounding_boxes(css(".word span"))
    for count in 1..9 {
      gap = boxes[count].x - boxes[count - 1].x - boxes[count - 1].width
      expect if count is 2 | 4 | 6 { gap >= 12.0 } else { gap.abs() < 0.5 }
    }
  }
}

test "Pin all and Unpin all answer a finger on a tablet or a sideways phone, and a mouse as wide" {
  set_time_limit(120s)
  (width, height, is_touched) =
    each((1080, 810, true), (667, 375, true), (683, 800, false), (1093, 800, false))
  tab = open_blank_tab()
  if is_touched { tab.add_touch_screen() }
  tab.resize(width, height)
  tab.visit("/")
  for (label, pins) in [("Pin all", 14), ("Unpin all", 0)] {
    // `click` and `tap` would look for a part of the button that isn't covered.
    box = tab.bounding_box(label)
    if is_touched {
      tab.finger_down(label, box.width / 2.0, box.height / 2.0)
      tab.finger_up()
    } else {
      tab.point_at(label, box.width / 2.0, box.height / 2.0)
      tab.pointer_down()
      tab.pointer_up()
    }

    expect tab.count(css(".old-bar .pin")) == pins
  }
}
