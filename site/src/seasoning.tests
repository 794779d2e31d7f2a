// Seasoning the new bar by hand.
import clock { FakeClock }
import test_tabs { BrowserTab, css, open_tab }
import ./driving { click_all, copy_link, listen_for, menu, press_all, spot }
import ./reading {
  heard_lane, lines, new_bar, new_lane, objection, old_lane, preview_lane, recent_labels,
  seasoned_cards, way_shown,
}
import ./rules/groove { Voice }
import ./rules/recipe { Recipe }
import ./sound/fake_speaker { FakeSpeaker }
import ./sound/midi_reader { read_song }
import ./sound/speaker { Speaker }

with Clock = FakeClock()
with test_tabs, Speaker = FakeSpeaker {}

const reset = "As the cook made it"

const seasoned_funk: List<Text> = [
  "--------------------", "m-m-m-m-m-m-m-l-m---", "----l--s-s--l--s----", "L--m--m-l-m---------",
]

// Makes `seasoned_funk` from Greasy Funk in 5/4 2+3, Sunny side up.
fn season_the_funk() -> BrowserTab {
  tab = open_tab("/")
  tab.type(menu, "Greasy Funk")
  click_all(tab, ["2+3", "Add loud", spot(:toaster, "3"), "Add mid", spot(:spatula, "5")])
  click_all(tab, ["Drop", spot(:spatula, "5&")])
  tab
}

test "strokes are added, changed and taken away, on the page and in the MIDI file" {
  tab = season_the_funk()
  expect new_bar(tab) == seasoned_funk and old_lane(tab, "toaster") == "L--m--m---m-----"
  expect new_lane(tab, "toaster", only: ".added") == "--------l-----------"
  expect new_lane(tab, "spatula", only: ".added") == "----------------m---"
  expect lines(tab, "toaster") == "0>0 3>3 6>6 10>10"
  expect seasoned_cards(tab) == [Recipe.sunny] and tab.texts(css(".tally"))[0] == "17 kept, 2 added"
  expect preview_lane(tab, "sunny", "toaster", 20) == "l--m--m-l-m---------"
  tab.click("MIDI to go")
  expect read_song(tab.downloads()[0].body).lanes() == seasoned_funk.map(it => it.lower_ascii())
}

test "seasoning is heard, even if it's done while that bar is playing" {
  tab = season_the_funk()
  tab.type("Tempo", "150")
  auditions = Speaker.play.calls.size
  click_all(tab, ["New bar", "Play"])
  listen_for(400ms)
  click_all(tab, ["Add soft", spot(:bell, "5a")])
  listen_for(1.6s)
  expect heard_lane(:bell, 20, skipping: auditions) == "-------------------s"
  expect Voice.all[1..].map(voice => heard_lane(voice, 20, skipping: auditions))
    == seasoned_funk[1..].map(it => it.lower_ascii())
}

test "seasoning waits in its own bar, Undo goes back to it, and a link carries it" {
  set_time_limit(120s)
  tab = season_the_funk()
  click_all(tab, [css(".recipe-scrambled"), "7/8"])
  expect seasoned_cards(tab) == []
  tab.click("Back to 4/4")
  expect new_bar(tab)
    == ["----------------", "m-m-m-m-m-m-m-l-", "----l--s-s--l--s", "L--m--m---m-----"]
  expect tab.is_disabled("Drop") and tab.count(css(".spot")) == 0
  expect tab.has_text(css(".advice"), "can't be seasoned")
  tab.click("Undo")
  expect way_shown(tab) == "5/4 2+3 20 steps, Sunny side up"
  expect new_lane(tab, "spatula") == "m-m-m-m-m-m-m-l-m-s-"
  click_all(tab, ["9/8", "Redo"])
  expect new_bar(tab) == seasoned_funk
  tab.click("7/8")
  link = copy_link(tab)
  tab.reload()
  for other in [tab, open_tab("/"), open_tab(link, browser: "phone")] {
    expect way_shown(other) == "7/8 2+2+3 14 steps, Sunny side up"
    click_all(other, ["5/4", "2+3"])
    expect new_bar(other) == seasoned_funk
  }
}

test "Undo takes edits and acts in turn, and switches bars only for an act" {
  tab = open_tab("/")
  click_all(tab, ["Drop", spot(:shell, "5"), "7/8", "Pin", "Bell on 1: medium"])
  click_all(tab, [css(".recipe-boiled"), spot(:spatula, "1"), reset, "9/4"])
  (five, seven) = ("5/4 3+2 20 steps, Sunny side up", "7/8 2+2+3 14 steps, Hard-boiled")
  nine = "9/4 2+2+2+3 36 steps"
  for (button, expected, cards) in [
    ("Undo", seven[..], 1),
    ("Undo", seven, 0),
    ("Undo", "{nine}, Hard-boiled", 0),
    ("Undo", five, 0),
    ("Redo", five, 1),
    ("Redo", "{nine}, Sunny side up", 0),
    ("Redo", seven, 1),
    ("Redo", seven, 0),
  ] {
    click_all(tab, [css(".signatures button", text: "9/4"), button])
    expect way_shown(tab) == expected and seasoned_cards(tab).size == cards
  }

  expect tab.is_disabled("Redo") and tab.is_disabled(reset)
}

test "a pinned hit isn't dropped, a survivor keeps its accent, and neither leaves anything to undo" {
  tab = open_tab("/")
  before = new_bar(tab)
  click_all(tab, ["Drop", spot(:shell, "2")])
  expect objection(tab).starts_with("The shell crack on 2 is pinned")
  tab.click(spot(:bell, "2"))
  expect objection(tab) == "There's no stroke there."
  click_all(tab, ["Add soft", spot(:toaster, "4")])
  expect objection(tab).starts_with("The toaster pop on 4 is from your groove")
  expect new_bar(tab) == before and tab.is_disabled("Undo") and seasoned_cards(tab) == []
  tab.click("7/4")
  expect objection(tab) == ""
}

test "taking away the cook's scrape and adding it again leaves the bar his" {
  tab = open_tab("/")
  click_all(tab, ["Add soft", spot(:spatula, "3")])
  expect new_lane(tab, "spatula") == "m-s-m-s---s-m-s-m-s-" and seasoned_cards(tab).size == 1
  tab.click(spot(:spatula, "3"))
  expect seasoned_cards(tab) == [] and tab.value(menu) == "rock"
}

fn move(tab: BrowserTab, voice: Voice, on: Str, to: Str) {
  click_all(tab, ["Move", spot(voice, on), spot(voice, to)])
}

// The steps that are shown as places where the held hit may go.
fn open_steps(tab: BrowserTab) -> List<Int> {
  List.filled_by(36, step => Int(step)).filter(step => tab.count(css("#spot-0-{step}.open")) == 1)
}

test "a step moves between its neighbors, with all its hits, and never onto or past one" {
  tab = open_tab("/")
  click_all(tab, ["2+3", css(".recipe-scrambled"), "Move", spot(:shell, "4&")])
  expect open_steps(tab) == [12, 13, 14, 15, 16] and tab.count(css(".held")) == 2
  before = new_bar(tab)
  for to in ["5e", "5&"] {
    tab.click(spot(:shell, to))
    expect objection(tab).starts_with("The spatula scrape on 5e is in the way.")
    expect new_bar(tab) == before and tab.is_disabled("Undo")
  }

  tab.click(spot(:shell, "5"))
  expect new_lane(tab, "spatula") == "m-s-m-s-m--s----ms--" and open_steps(tab) == []
  move(tab, :spatula, "5e", "5&")
  move(tab, :toaster, "3a", "3&")
  click_all(tab, ["Add mid", spot(:spatula, "4"), "Add soft", spot(:spatula, "4&")])
  expect new_bar(tab)[1..]
    == ["m-s-m-s-m-s-m-s-m-s-", "----L-----------l---", "L-------m-m---------"]
  expect lines(tab, "shell") == "4>4 12>16"
  expect tab.texts(css(".tally"))[1] == "11 kept, 3 stretched, 2 added"
}

test "a rescued hit goes between its neighbors, or joins the survivors from its step" {
  tab = open_tab("/")
  click_all(tab, ["9/8", "3+3+3", "Rescue", "Rescue the toaster from 3&"])
  expect open_steps(tab) == [11] and tab.has_text(css(".advice"), "can go only on 6&.")
  tab.click(spot(:toaster, "7"))
  expect objection(tab).starts_with("The shell crack on 7 is in the way.")
  tab.click(spot(:toaster, "6&"))
  expect lines(tab, "toaster").ends_with("10>11") and lines(tab, "spatula").contains("10x")
  tab.click("Rescue the spatula from 3&")
  expect new_lane(tab, "spatula") == "m-s-s-m-s-msm-s-s-"
  expect new_lane(tab, "toaster") == "L---------mm------"

  tab.type(menu, "Lunch Rush")
  click_all(tab, ["5/8", "2+3", "Rescue the toaster from 1&"])
  expect objection(tab)
    == "The toaster pop from 1& has nowhere to go, "
      + "between the spatula scrape on 1& and the shell crack on 2."
  expect seasoned_cards(tab) == [] and open_steps(tab) == []
}

test "added strokes stay put, are in nobody's way, and are replaced for good in their own voice" {
  tab = open_tab("/")
  click_all(tab, ["Drop", spot(:spatula, "2"), "Add loud", spot(:toaster, "3&")])
  move(tab, :spatula, "2&", "3&")
  expect new_lane(tab, "spatula", only: ".added") == "--------s-----------"
  expect new_lane(tab, "toaster", only: ".added") == "----------l---------"
  move(tab, :spatula, "3&", "2&")
  tab.click(spot(:toaster, "3&"))
  expect objection(tab).starts_with("An added stroke stays on its step.")
  expect new_lane(tab, "spatula") == "m-s---s-s---m-s-m-s-"
  expect new_lane(tab, "toaster") == "L---------l-m-m-----"
}

test "a seasoned bar can be the same as another, and moving the hit back ends both" {
  tab = open_tab(
    "/?order=----------------.----------------.----L-------L---.L-------M-------.seven_eight_223.scrambled"
  )
  card = css(".recipe-scrambled .seasoned, .recipe-scrambled .same")
  move(tab, :shell, "6&", "7")
  expect tab.texts(card) == ["Seasoned", "Same as Sunny side up"]
  move(tab, :shell, "7", "6&")
  expect tab.texts(card) == []
}

test "a held hit is let go by Cancel, Escape, its own step or another bar" {
  tab = open_tab("/")
  click_all(tab, ["Move", spot(:shell, "5")])
  expect open_steps(tab) == [15, 16, 17]
  way_out = each("Cancel", "escape", spot(:bell, "5"), css(".recipe-boiled"))
  if way_out == "escape" { tab.press("escape") } else { tab.click(way_out) }
  expect open_steps(tab) == []
  tab.click(spot(:shell, "5e"))
  expect objection(tab) == "No hit of your groove is on 5e." and tab.is_disabled("Undo")
}

test "every act can be done by keys alone" {
  tab = open_tab("/")
  tab.focus("Drop")
  press_all(tab, "enter tab tab tab tab tab tab down end left enter")
  expect new_lane(tab, "spatula") == "m-s-m-s-s-s-m-s-m---"

  // Rescuing takes the focus to the first open step.
  press_all(tab, "{"shift+tab ".repeat(6)}enter")
  press_all(tab, "{"tab ".repeat(7)}enter right right enter")
  expect new_lane(tab, "spatula") == "m-s-m-s-s-s-m-s-m--s"
  press_all(tab, "shift+tab shift+tab shift+tab enter tab tab tab down enter")
  expect new_lane(tab, "shell") == "----L-----------l--l"
  press_all(tab, "{"shift+tab ".repeat(8)}enter {"tab ".repeat(8)}left left left enter right space")
  expect new_lane(tab, "shell") == "----L------------l-l"
  press_all(tab, "shift+tab shift+tab space")
  expect new_lane(tab, "spatula") == "m-s-m-s-s-s-m-s-s-s-"
  press_all(tab, "tab enter")
  expect seasoned_cards(tab) == []
}

const lost =
  "Seasoning was lost from 1 bar. Your seasoned groove went to Recent. Undo brings it back."

test "a pin moves nothing in a seasoned bar, unless the bar lacks its hit" {
  tab = open_tab("/")
  click_all(tab, ["Drop", spot(:shell, "5"), "Pin", "Toaster on 3: medium"])
  pinned = new_bar(tab)
  expect pinned[1..] == ["m-s-m-s-s-s-m-s-m-s-", "----L---------------", "L-----------M-m-----"]
  expect not tab.is_visible(lost)
  tab.click("Shell on 4: loud")
  expect new_lane(tab, "shell") == "----L-----------L---" and seasoned_cards(tab) == []
  expect tab.is_visible(lost)
  tab.click("Undo")
  expect old_lane(tab, "shell") == "----L-------l---" and new_bar(tab) == pinned
}

test "Pin all counts the bars that lose their seasoning, though none of them is showing" {
  tab = open_tab("/")
  click_all(tab, ["Drop", spot(:shell, "5"), css(".recipe-boiled"), "Add soft", spot(:bell, "2")])
  click_all(tab, [css(".recipe-scrambled"), spot(:bell, "2"), "Pin all"])
  expect tab.is_visible(
    "Seasoning was lost from 2 bars. Your seasoned groove went to Recent. Undo brings it back."
  )
  expect seasoned_cards(tab) == [Recipe.scrambled]
}

test "a new stroke in the groove loses the seasoning, and a pick sends it to Recent" {
  tab = season_the_funk()
  click_all(tab, ["Soft", "Bell on 2: rest"])
  expect seasoned_cards(tab) == [] and tab.is_visible(lost)
  tab.click("Undo")
  expect new_bar(tab) == seasoned_funk
  tab.type(menu, "Disco Fries")
  expect tab.has_text(css(".toasts"), "Your seasoning went to Recent with its groove.")
  tab.reload()
  label = "Groove A: 8 spatulas, 5 shells, 4 toasters, 1 pin, seasoned"
  expect recent_labels(tab) == [label]
  tab.type(menu, label)
  expect new_bar(tab) == seasoned_funk
  tab.click(reset)
  expect new_lane(tab, "spatula") == "m-m-m-m-m-m-m-l-s-s-"
  expect new_lane(tab, "toaster") == "L--m--m---m---------"
}

test "undoing a pick stays in its bar, even if the pick only took the seasoning off" {
  tab = season_the_funk()
  tab.click("7/8")
  tab.type(menu, "Greasy Funk")
  tab.click("Undo")
  expect way_shown(tab) == "7/8 2+2+3 14 steps, Sunny side up" and tab.value(menu) == "a"
}

test "an empty groove can be seasoned, and then cleared into Recent" {
  tab = open_tab("/")
  click_all(tab, ["Clear", "Add loud", spot(:bell, "5a")])
  expect tab.texts(css(".tally")) == ["1 added", "Nothing to cook", "Nothing to cook"]
  tab.click("Clear")
  expect seasoned_cards(tab) == [] and recent_labels(tab) == ["Groove A: seasoned"]
}

test "the caption and the ticket follow each hit of a seasoned bar" {
  set_time_limit(120s)
  tab = open_tab("/")
  click_all(tab, ["Drop", spot(:spatula, "5")])
  move(tab, :shell, "5", "4a")
  tab.hover("Shell on 4: loud")
  expect tab.has_text(css(".caption"), "It was squeezed, and lands on 4a.")
  tab.hover("Spatula on 4: medium")
  expect tab.has_text(css(".caption"), "It was dropped. Rescue it to bring it back.")
  tab.click("The ticket: how each hit was weighed")
  expect tab.texts(css(".ticket tbody tr", showing: "("))[11..13] == [
    "4 Spatula scrape timekeeper (1) medium (×2) 2 dropped –",
    "4 Shell crack backbeat (5) loud (×3) 15 squeezed 4a",
  ]
}

test "with nothing dropped, Rescue says so, and a tap on the bar changes nothing" {
  tab = open_tab("/")
  tab.click("Rescue")
  expect tab.texts(css(".advice")) == ["No hit has been dropped."]
  tab.click(spot(:bell, "1"))
  expect tab.texts(css(".advice")) == ["First choose a dropped hit to rescue."]
  expect tab.is_disabled("Undo")
}
