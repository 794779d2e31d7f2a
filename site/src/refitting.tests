// Particular orders, opened by their links.
import test_tabs { open_tab }
import ./reading { lines, new_lane }
import ./rules/groove { Voice }
import ./sound/fake_speaker { FakeSpeaker }
import ./sound/speaker { Speaker }

with test_tabs, Speaker = FakeSpeaker {}

test "hard-boiled keeps all four strokes of a plain beat" {
  tab = open_tab(
    "/?order=----------------.----------------.----m-------m---.l-------l-------.five_four_32.boiled"
  )
  expect new_lane(tab, "toaster") == "l-----------l-------"
  expect new_lane(tab, "shell") == "--------m-------m---"
}

test "hard-boiled keeps mid backbeats that are below the average, but not soft ones" {
  tab = open_tab(
    "/?order=l---------------.m---m---m---m---.----m-------m---.l-------m-------.seven_eight_223.boiled"
  )
  expect new_lane(tab, "spatula") == "m---m---m---m-"
  expect new_lane(tab, "shell") == "----m-------m-"
  for label in ["Soft", "Shell on 2: medium", "Shell on 4: medium"] { tab.click(label) }
  expect new_lane(tab, "spatula") == "m-------m-----"
  expect new_lane(tab, "shell") == "--------------"
  expect new_lane(tab, "toaster") == "l-------m-----"
}

test "pinning a shell that survives doesn't drop a bell" {
  tab = open_tab(
    "/?order=--m----mmm----s-.ss----l------l--.---l-ms------M-s.--M----------m-s.five_eight_23.scrambled"
  )
  before = Voice.all.map(voice => lines(tab, voice.name))
  for label in ["Pin", "Shell on 4a: soft"] { tab.click(label) }
  expect tab.is_visible("Shell on 4a: soft, pinned")
  expect Voice.all.map(voice => lines(tab, voice.name)) == before
}
