import test_tabs { css, open_tab, wait }
import ./driving { click_all, copy_link, menu }
import ./reading { new_lane, old_lane }
import ./sound/fake_speaker { FakeSpeaker }
import ./sound/midi_reader { read_song }
import ./sound/speaker { Speaker }

with test_tabs, Speaker = FakeSpeaker {}

test "a copied link opens the same order in another browser" {
  tab = open_tab("/")
  tab.type(menu, "Greasy Funk")
  click_all(tab, ["7/8", "3+2+2", css(".recipe-scrambled"), "Pin all"])
  tab.type("Tempo", "132")
  friend = open_tab(copy_link(tab), browser: "phone")
  expect old_lane(friend, "shell") == "----L--S-S--L--S"
  expect new_lane(friend, "shell") == new_lane(tab, "shell")
  expect friend.texts(css(".signature")) == ["7/8 3+2+2 14 steps"]
  expect friend.value("Tempo") == "132"
}

test "a reload keeps the order" {
  tab = open_tab("/")
  tab.click("7/4")
  wait(1s)
  tab.click("9/8")
  wait(1s)
  tab.reload()
  expect tab.texts(css(".signature")) == ["9/8 2+2+2+3 18 steps"]
}

test "a hit outlasts a reload that comes right after it" {
  tab = open_tab("/")
  tab.click("Shell on 4a: rest")
  tab.reload()
  expect old_lane(tab, "shell") == "----L-------l--m"
}

test "a hit outlasts a reload after Back has brought up an older address" {
  tab = open_tab("/")
  tab.visit("/#top")
  tab.click("Shell on 4a: rest")
  wait(1s)
  tab.back()
  wait(1s)
  expect old_lane(tab, "shell") == "----L-------l--m"
  tab.reload()
  expect old_lane(tab, "shell") == "----L-------l--m"
}

test "a damaged link says so, and opens the usual" {
  tab = open_tab("/?order=toast&bpm=9000")
  expect tab.is_visible("The cook couldn't read the order in that link, so here's the usual.")
  expect old_lane(tab, "toaster") == "L-------m-m-----" and tab.value("Tempo") == "100"

  // The link is left there to be mended.
  wait(1s)
  expect tab.address() == "/?order=toast&bpm=9000"
}

test "the MIDI file has the new bar" {
  tab = open_tab("/")
  tab.click(css(".recipe-boiled"))
  tab.type("Tempo", "125")
  tab.click("MIDI to go")
  [file] = tab.downloads() else panic("there should be one download")
  expect file.name == "eggs-in-five-four-boiled.mid"
  expect file.body.count(byte => byte == 0x99) == 9
  song = read_song(file.body)
  expect song.signature == "5/4" and song.tempo == 125.0
  expect song.lanes() == [
    "m-------------------", "m-------m---m---m---", "--------l-------l---", "l-----------m-------",
  ]
}
