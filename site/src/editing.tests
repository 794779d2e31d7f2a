import test_tabs { css, open_tab, role }
import ./driving { click_all, menu, press_all }
import ./reading { new_lane, old_lane }
import ./sound/fake_speaker { FakeSpeaker }
import ./sound/speaker { Speaker }

with test_tabs, Speaker = FakeSpeaker {}

test "a tap adds a hit to both bars, and another takes it out" {
  tab = open_tab("/")
  tab.click("Shell on 4a: rest")
  expect old_lane(tab, "shell") == "----L-------l--m"
  expect new_lane(tab, "shell") == "----L-----------l--m"
  tab.click("Soft")
  tab.click("Shell on 4a: medium")
  tab.click("Shell on 4a: soft")
  expect old_lane(tab, "shell") == "----L-------l---"
}

test "pinning a dropped hit saves it" {
  tab = open_tab("/")
  tab.click("5/8")
  expect new_lane(tab, "toaster") == "L-----m---"
  tab.click("Pin")
  tab.click("Toaster on 3&: medium")
  expect new_lane(tab, "toaster") == "L-----mM--"
  tab.click("Toaster on 3&: medium, pinned")
  expect new_lane(tab, "toaster") == "L-----m---"
}

test "pinning a rest does nothing, and leaves nothing to undo" {
  tab = open_tab("/")
  tab.click("Pin")
  tab.click("Bell on 2: rest")
  expect old_lane(tab, "bell") == "m---------------" and tab.is_disabled("Undo")
}

test "too many pins are refused with a reason and a way out" {
  tab = open_tab("/")
  tab.type(menu, "Greasy Funk")
  tab.click("Pin all")
  tab.click("5/8")
  expect tab.texts(css(".refusal p")) == [
    "You've pinned hits on 12 different steps, and a bar of 5/8 has only 10. Unpin 2 steps, or order a longer bar.",
  ]
  expect tab.count(css(".serving")) == 0
  expect tab.count(role(:tab), showing: "Too many pins") == 3
  tab.click("Make it 7/8")
  expect tab.count(css(".serving .pin")) == 17
  tab.click("5/8")
  tab.click("Unpin all")
  expect tab.count(css(".refusal")) == 0 and tab.count(css(".plate i")) == 10
}

test "the way out of a refusal may be a bar that only just holds the pins" {
  tab = open_tab("/")
  tab.type(menu, "Lunch Rush")
  click_all(tab, ["Pin all", "5/8", "Pin", "Spatula on 1e: soft, pinned"])
  expect tab.is_visible("Make it 9/8") and tab.is_disabled("MIDI to go")
  tab.click("Spatula on 1a: soft, pinned")
  tab.click("Make it 7/8")
  expect new_lane(tab, "spatula") == "LMLSMSLSMSLSMS"
}

test "clearing and choosing a special can be undone and redone" {
  tab = open_tab("/")
  tab.click("Bell on 3: rest")
  expect tab.value(menu) == ""
  tab.type(menu, "Disco Fries")
  tab.click("Clear")
  expect tab.count(role(:tab), showing: "Nothing to cook") == 3
  tab.click("Undo")
  tab.click("Undo")
  expect old_lane(tab, "bell") == "m-------m-------"
  tab.click("Redo")
  expect tab.value(menu) == "disco"
}

test "the arrows move round the grid and stop at its edges" {
  tab = open_tab("/")
  tab.focus("Bell on 1: medium")
  press_all(tab, "up left down right enter")
  expect old_lane(tab, "spatula") == "mms-m-s-m-s-m-s-"
}

test "the keys do what the help says" {
  tab = open_tab("/")
  tab.click("Help")
  expect tab.has_text(role(:dialog), "Play or stop")
  expect tab.has_text(role(:dialog), "Seasoning the new bar")
  tab.click("Got it")
  tab.press("2")
  expect new_lane(tab, "shell") == "------L---------l---"
  tab.click("Clear")
  tab.press("ctrl+z")
  expect old_lane(tab, "shell") == "----L-------l---"
  tab.press("ctrl+shift+z")
  expect old_lane(tab, "shell") == "----------------"
  tab.press("p")
  expect tab.is_visible("Stop")
}
