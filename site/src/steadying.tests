// The button that makes the spatula play steady eighth notes.
import clock { FakeClock }
import test_tabs { BrowserTab, css, open_tab }
import ./driving { click_all, copy_link, listen_for, menu, spot }
import ./reading {
  heard_lane, lines, new_bar, new_lane, objection, old_lane, seasoned_cards, way_shown,
}
import ./rules/recipe { Recipe }
import ./sound/fake_speaker { FakeSpeaker }
import ./sound/midi_reader { read_song }
import ./sound/speaker { Speaker }

with Clock = FakeClock()
with test_tabs, Speaker = FakeSpeaker {}

const steady = "Steady spatula"
const steady_already = "The spatula is steady already."
const limping = "m-s-m-s-m--s--m--s--"

const steadied_rock: List<Text> = [
  "m-------------------", "m-s-m-s-m-s-s-m-s-s-", "----L---------l-----", "L-------m--m--------",
]

// Makes `steadied_rock` from Blue Plate Rock in 5/4 2+3, Scrambled, whose spatula limps.
fn steady_the_rock() -> BrowserTab {
  tab = open_tab("/")
  click_all(tab, ["2+3", css(".recipe-scrambled")])
  expect new_lane(tab, "spatula") == limping
  tab.click(steady)
  tab
}

test "one press steadies the spatula of one bar, on the page, in the sound and in the MIDI file" {
  tab = steady_the_rock()
  expect new_bar(tab) == steadied_rock and old_lane(tab, "spatula") == "m-s-m-s-m-s-m-s-"
  expect seasoned_cards(tab) == [Recipe.scrambled]
  expect tab.texts(css(".tally"))[1] == "9 kept, 3 stretched, 2 dropped, 4 added"
  expect objection(tab) == "" and not tab.has_text(css("body"), "still plays")
  tab.type("Tempo", "150")
  click_all(tab, ["MIDI to go", "New bar", "Play"])
  listen_for(2s)
  expect heard_lane(:spatula, 20) == steadied_rock[1]
  expect read_song(tab.downloads()[0].body).lanes() == steadied_rock.map(it => it.lower_ascii())
}

test "a second press says that it's steady already, and one Undo takes all of the first back" {
  tab = steady_the_rock()
  tab.click(steady)
  expect objection(tab) == steady_already and new_bar(tab) == steadied_rock
  tab.click("Undo")
  expect new_lane(tab, "spatula") == limping and seasoned_cards(tab) == []
  expect tab.is_disabled("Undo") and objection(tab) == ""
  click_all(tab, ["7/8", "Redo"])
  expect way_shown(tab) == "5/4 2+3 20 steps, Scrambled" and new_bar(tab) == steadied_rock
}

test "a scrape that the button dropped can be rescued, and the button drops it again" {
  tab = steady_the_rock()
  click_all(tab, ["Rescue", "Rescue the spatula from 3&"])
  expect new_lane(tab, "spatula") == "m-s-m-s-m-sss-m-s-s-"
  expect lines(tab, "spatula").contains("10>11") and lines(tab, "toaster").ends_with("10>11")
  tab.click(steady)
  expect new_bar(tab) == steadied_rock
}

test "a steady bar is left alone, and added scrapes stay only on eighth notes, with their accents" {
  tab = open_tab("/")
  cooked = new_bar(tab)
  tab.click(steady)
  expect objection(tab) == steady_already and new_bar(tab) == cooked
  expect seasoned_cards(tab) == [] and tab.is_disabled("Undo")
  click_all(tab, ["Add loud", spot(:spatula, "1e"), "Add mid", spot(:spatula, "3"), steady])
  expect new_lane(tab, "spatula") == "m-s-m-s-m-s-m-s-m-s-"
}

test "in 5/8, the eighth notes are the counts" {
  tab = open_tab("/")
  tab.type(menu, "Lunch Rush")
  click_all(tab, ["5/8", "2+3"])
  expect new_lane(tab, "spatula") == "lsl-lsmsls"
  tab.click(steady)
  expect new_lane(tab, "spatula") == "l-l-l-m-l-" and new_lane(tab, "toaster") == "L---m--m--"
}

test "a groove with no scrapes gets soft ones, which a reload and a link keep, and 4/4 lacks" {
  tab = open_tab(
    "/?order=----------------.----------------.----L-------L---.L-------M-------.seven_eight_223.sunny"
  )
  tab.click(steady)
  expect new_lane(tab, "spatula") == "s-s-s-s-s-s-s-"
  link = copy_link(tab)
  tab.reload()
  for other in [tab, open_tab(link, browser: "phone")] {
    expect new_lane(other, "spatula") == "s-s-s-s-s-s-s-"
  }

  tab.click("Back to 4/4")
  expect new_lane(tab, "spatula") == "----------------" and tab.is_disabled(steady)
}

test "pinned scrapes stay between the eighth notes, and the page says where" {
  tab = open_tab("/")
  click_all(tab, ["2+3", css(".recipe-scrambled"), "Pin all", steady])
  expect new_lane(tab, "spatula") == "M-S-M-S-M-sSs-M-sSs-"
  expect tab.is_visible("A pinned scrape is never dropped, so the spatula still plays on 3a, 5e.")
  tab.click(steady)
  expect objection(tab).starts_with("The spatula scrape on 3a is pinned, so it can't be dropped.")
  expect new_lane(tab, "spatula") == "M-S-M-S-M-sSs-M-sSs-"
  tab.click("Undo")
  expect new_lane(tab, "spatula") == limping.upper_ascii()
  click_all(tab, ["Redo", "Unpin all", steady])
  expect new_lane(tab, "spatula") == steadied_rock[1]
}

test "a press that changes nothing leaves a bar seasoned, though the cook has come to make it" {
  tab = open_tab(
    "/?order=----------------.m-s-m---m---m---.----L-------l---.L-------m-m-----.five_eight_32.sunny"
  )
  click_all(tab, ["Rescue", "Rescue the toaster from 3&", spot(:toaster, "4&")])
  by_hand = new_bar(tab)
  expect by_hand[1] == "m-s-m-m-m-" and by_hand[3] == "L-----mm--"
  click_all(tab, ["Pin", "Toaster on 3&: medium", steady])
  expect objection(tab) == steady_already and seasoned_cards(tab) == [Recipe.sunny]
  pinned = new_bar(tab)
  tab.click("As the cook made it")
  expect new_bar(tab) == pinned
}

test "the button lets go of a held hit, and is gone with the other tools while a refit is refused" {
  tab = open_tab("/")
  click_all(tab, ["Move", spot(:shell, "5")])
  expect tab.count(css(".held")) == 2
  tab.click(steady)
  expect tab.count(css(".held")) == 0
  tab.type(menu, "Lunch Rush")
  click_all(tab, ["Pin all", "5/8"])
  expect not tab.is_visible(steady) and not tab.is_visible("Move")
}
