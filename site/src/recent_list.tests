// Clear, a pick, a link or an edit that takes seasoning off never loses a groove of one's own.
import test_tabs { BrowserTab, css, open_blank_tab, open_tab }
import ./driving { cell, click_all, menu, spot }
import ./reading {
  new_lane, old_bar, old_lane, recent_labels, recent_letters, seasoned_cards, way_shown,
}
import ./rules/recipe { Recipe }
import ./sound/fake_speaker { FakeSpeaker }
import ./sound/speaker { Speaker }

with test_tabs, Speaker = FakeSpeaker {}

const plain_link =
  "/?order=----------------.----------------.----m-------m---.l-------l-------.five_four_32.boiled"

fn tap_bell(tab: BrowserTab, step: Int) { tab.click(cell(:bell, step)) }

test "a groove that's cleared can be picked after a reload, with its accents and pins" {
  first = open_tab("/")
  expect first.count(css("optgroup")) == 0
  click_all(first, ["Loud", "Bell on 3: rest", "7/8", css(".recipe-scrambled")])
  first.close()

  tab = open_tab("/")
  tab.click("Clear")
  tab.reload()
  empty: List<Text> = List.filled(4, "----------------")
  expect old_bar(tab) == empty
  expect recent_labels(tab) == ["Groove A: 2 bells, 8 spatulas, 2 shells, 3 toasters, 2 pins"]
  tab.type(menu, recent_labels(tab)[0])
  expect old_bar(tab)
    == ["m-------l-------", "m-s-m-s-m-s-m-s-", "----L-------l---", "L-------m-m-----"]
  expect way_shown(tab) == "7/8 2+2+3 14 steps, Scrambled"
  tab.click("Undo")
  expect old_bar(tab) == empty and tab.value(menu) == ""
}

test "Recent holds five, newest first, and a groove that's put there again moves to the top" {
  tab = open_tab("/")
  tab.click("Clear")
  for step in 0..6 {
    tap_bell(tab, step)
    tab.click("Clear")
  }

  expect recent_letters(tab) == "FEDCB"
  tab.type(menu, "Groove C: 1 bell")
  expect old_lane(tab, "bell") == "--m-------------" and tab.value(menu) == "c"
  tab.click("Clear")
  expect recent_letters(tab) == "CFEDB"
  for special in ["Greasy Funk", "Disco Fries"] { tab.type(menu, special) }
  expect recent_letters(tab) == "CFEDB"

  // A special with other pins is one's own. It pushes out the oldest that isn't being picked.
  tab.click("Unpin all")
  tab.type(menu, "Groove B: 1 bell")
  expect recent_letters(tab) == "ACFEB" and old_lane(tab, "bell") == "-m--------------"
  expect tab.value(menu) == "b"
}

test "a link puts the remembered groove first under Recent, and a reload changes nothing" {
  first = open_tab("/")
  first.click("Clear")
  tap_bell(first, 5)
  first.close()

  tab = open_tab(plain_link)
  expect old_lane(tab, "shell") == "----m-------m---" and recent_labels(tab) == ["Groove A: 1 bell"]
  tab.reload()
  expect recent_labels(tab) == ["Groove A: 1 bell"]
  tab.type(menu, "Groove A: 1 bell")
  expect old_lane(tab, "bell") == "-----m----------" and tab.value(menu) == "a"
  expect recent_labels(tab) == ["Groove B: 2 shells, 2 toasters", "Groove A: 1 bell"]
}

test "a link to the same groove in another meter replaces nothing" {
  open_tab(plain_link).close()
  expect recent_labels(open_tab(plain_link.replace("five_four", "five_eight"))) == []
}

test "a link keeps its own tab's groove, and the later one of a tab that has closed" {
  (tab, other) = (open_tab("/"), open_tab("/"))
  for it in [tab, other] {
    it.click("Clear")
    tap_bell(it, 0)
  }

  tap_bell(other, 1)
  other.close()
  tab.reload()
  expect recent_labels(tab) == []
  tab.visit(plain_link)
  expect recent_labels(tab) == ["Groove B: 1 bell", "Groove A: 2 bells"]
}

test "a tab that missed another's addition to Recent doesn't erase it" {
  (tab, elsewhere) = (open_tab(plain_link), open_tab("/", browser: "phone"))
  elsewhere.click("Clear")
  tap_bell(elsewhere, 0)
  elsewhere.click("Clear")
  tab.store(:local, "recent", elsewhere.stored(:local, "recent"), is_heard: false)
  tab.click("Clear")
  expect recent_labels(tab) == ["Groove B: 2 shells, 2 toasters", "Groove A: 1 bell"]
}

test "if Recent can't be read or stored, Clear and Undo still work, with no complaint" {
  (broken, sound) = (open_blank_tab(), open_blank_tab(browser: "phone"))
  broken.store(:local, "recent", each("toast", `{"entries":[{"letter":"z"}]}`))
  broken.set_storage_full(each(false, true))
  for tab in [broken, sound] {
    tab.visit(plain_link)
    expect recent_labels(tab) == []
    click_all(tab, ["Clear", "Undo"])
    expect old_lane(tab, "shell") == "----m-------m---"
  }

  expect broken.screen() == sound.screen()
}

test "Back from a link keeps the link's groove, and the one that comes back is remembered" {
  tab = open_tab("/")
  tab.click("Clear")
  tap_bell(tab, 5)
  tab.visit(plain_link)
  tab.back()
  expect recent_labels(tab) == ["Groove B: 2 shells, 2 toasters", "Groove A: 1 bell"]
  expect old_lane(open_tab("/"), "bell") == "-----m----------"
}

// The tests' browsers always load a page afresh, so this does by hand what others do.
test "Back from a link does the same if it wakes the page, and doesn't load it" {
  (tab, linked) = (open_tab("/"), open_tab(plain_link, browser: "phone"))
  tab.click("7/4")
  tab.store(:local, "last-order", linked.stored(:local, "last-order"), is_heard: false)
  tab.store(:session, "tab-order", linked.stored(:session, "tab-order"), is_heard: false)
  tab.fire_event(css("body"), "pageshow")
  expect recent_labels(tab) == ["Groove A: 2 shells, 2 toasters"]
  expect open_tab("/").texts(css(".signature b")) == ["7/4"]
}

// Blue Plate Rock in 5/8, with the toaster from 3& rescued and a loud bell added on 1&.
const seasoned_link = "/?order=m---------------.m-s-m-s-m-s-m-s-.----L-------l---.L-------m-m-----"
  + ".five_eight_32~sunny~0b--22--46------6a--78--86------~--03----------------.five_eight_32.sunny"

test "a seasoned special is one's own, so a link to the plain one or a pick of it keeps it" {
  open_tab(seasoned_link).close()
  tab = open_tab("/")
  expect new_lane(tab, "toaster") == "L-----mm--" and tab.value(menu) == ""
  expect tab.has_text(css("option[value='']"), "seasoned")
  if each(true, false) {
    tab.type(menu, "Blue Plate Rock")
  } else {
    tab.visit("{seasoned_link.cut_text(".five").0}.five_eight_32.sunny")
  }

  expect new_lane(tab, "toaster") == "L-----m---" and tab.value(menu) == "rock"
  expect recent_labels(tab)
    == ["Groove A: 1 bell, 8 spatulas, 2 shells, 3 toasters, 2 pins, seasoned"]
  tab.type(menu, recent_labels(tab)[0])
  expect new_lane(tab, "bell") == "ml--------" and tab.value(menu) == "a"
}

test "what was stored before there was seasoning still opens" {
  rests = `,{"lanes":[null,null,null,null]}`.repeat(15)
  groove =
    `{"moments":[{"lanes":[{"accent":"loud","is_pinned":true},null,null,null]}` + rests + "]}"
  meter = `"meter":{"signature":"seven_eight","grouping":[2,3,2]}`
  tab = open_blank_tab()
  tab.store(
    :local,
    "last-order",
    `{"groove":` + groove + "," + meter + `,"recipe":"boiled","tempo":77}`,
  )
  tab.store(:local, "recent", `{"entries":[{"letter":"c","groove":` + groove + "}]}")
  tab.visit("/")
  expect new_lane(tab, "bell") == "L-------------" and tab.value("Tempo") == "77"
  expect recent_labels(tab) == ["Groove C: 1 bell, 1 pin"]
}

test "stored seasoning that breaks a rule isn't read" {
  first = open_tab(seasoned_link)
  stored = first.stored(:local, "last-order") else panic("nothing was stored")
  (good, bad) = each(
    ("[null,4,4,null]", "[null,4,null,null]"),
    ("[null,4,4,null]", "[null,3,4,null]"),
    ("[null,null,null,7]", "[null,null,null,6]"),
    ("[null,8,8,null]", "[null,10,10,null]"),
    ("five_eight", "five_four"),
  )
  expect stored.contains(good)
  first.store(:local, "last-order", stored.replace(good, bad))
  expect new_lane(open_tab("/"), "toaster") == "L-----------m-m-----"
}

test "a stray tap sends the seasoned groove to Recent, where it outlasts a reload" {
  tab = open_tab("/")
  click_all(tab, ["Add loud", spot(:bell, "3e"), "Bell on 1a: rest"])
  expect tab.is_visible(
    "Seasoning was lost from 1 bar. Your seasoned groove went to Recent. Undo brings it back."
  )
  tab.click("Bell on 1a: medium")
  tab.reload()
  expect recent_labels(tab)
    == ["Groove A: 1 bell, 8 spatulas, 2 shells, 3 toasters, 2 pins, seasoned"]
  tab.type(menu, recent_labels(tab)[0])
  expect new_lane(tab, "bell") == "m--------l----------" and seasoned_cards(tab) == [Recipe.sunny]
}

test "a pin sends the groove to Recent only if it takes seasoning off, and Undo and Redo never do" {
  tab = open_tab("/")
  click_all(tab, ["Drop", spot(:bell, "1"), "Pin", "Shell on 4: loud"])
  expect seasoned_cards(tab) == [Recipe.sunny] and recent_labels(tab) == []
  for (button, seasoned) in [("Pin all", 0), ("Undo", 1), ("Redo", 0)] {
    tab.click(button)
    expect seasoned_cards(tab).size == seasoned
    expect recent_labels(tab)
      == ["Groove A: 1 bell, 8 spatulas, 2 shells, 3 toasters, 3 pins, seasoned"]
  }
}

test "picking the oldest of five pushes out the next oldest, so Undo and a tap can't lose it" {
  tab = open_tab("/")
  tab.click("Clear")
  for step in 0..5 {
    tap_bell(tab, step)
    tab.click("Clear")
  }

  expect recent_letters(tab) == "EDCBA"
  for step in 0..2 { tap_bell(tab, step) }
  tab.type(menu, "Groove A: 1 bell")
  expect recent_letters(tab) == "FEDCA" and recent_labels(tab)[0] == "Groove F: 2 bells"
  expect old_lane(tab, "bell") == "m---------------" and tab.value(menu) == "a"
  tab.click("Undo")
  tap_bell(tab, 9)
  tab.reload()
  expect recent_letters(tab) == "FEDCA"
}

test "the arrows walk out of Recent and back, since a pick moves nothing that's already there" {
  set_time_limit(120s)
  tab = open_tab("/")
  tab.click("Clear")
  for bells in 1..=2 {
    for step in 0..bells { tap_bell(tab, step) }
    tab.click("Clear")
  }

  tab.type(menu, "Groove A: 1 bell")
  for (key, values) in [
    ("up", "b rush bossa disco funk rock"),
    ("down", "funk disco bossa rush b a"),
  ] {
    for value in values.split(' ') {
      tab.press_in(menu, key)
      expect tab.value(menu) == value and recent_letters(tab) == "BA"
    }
  }

  tab.click("Clear")
  expect recent_letters(tab) == "AB"
}

test "once storage is full, Recent goes on growing in its tab" {
  set_time_limit(120s)
  tab = open_tab("/")
  tab.click("Clear")
  for bells in 1..=3 {
    tab.set_storage_full(bells > 1)
    for step in 0..bells { tap_bell(tab, step) }
    tab.click("Clear")
  }

  expect recent_labels(tab) == ["Groove C: 3 bells", "Groove B: 2 bells", "Groove A: 1 bell"]
  tab.type(menu, "Groove B: 2 bells")
  expect old_lane(tab, "bell") == "mm--------------"
}

test "a groove that's being picked stays, even if another tab has just pushed it out" {
  set_time_limit(120s)
  tab = open_tab("/")
  tab.click("Clear")
  for step in 0..5 {
    tap_bell(tab, step)
    tab.click("Clear")
  }

  elsewhere = open_blank_tab(browser: "phone")
  elsewhere.store(:local, "recent", tab.stored(:local, "recent"))
  elsewhere.visit(plain_link)
  elsewhere.click("Clear")
  tab.store(:local, "recent", elsewhere.stored(:local, "recent"), is_heard: false)
  tab.type(menu, "Groove A: 1 bell")
  expect recent_letters(tab) == "FEDCA" and tab.value(menu) == "a"
}

test "a tab's Recent outlasts storage that's wiped or damaged, and is stored with the next groove" {
  tab = open_tab(plain_link)
  tab.click("Clear")
  tab.store(:local, "recent", each(none, some("toast")))
  expect recent_labels(tab) == ["Groove A: 2 shells, 2 toasters"]
  tap_bell(tab, 0)
  tab.click("Clear")
  tab.reload()
  expect recent_labels(tab) == ["Groove B: 1 bell", "Groove A: 2 shells, 2 toasters"]
}

test "As the cook made it sends nothing to Recent, and Undo brings the seasoning back" {
  tab = open_tab("/")
  click_all(tab, ["Add loud", spot(:bell, "3e"), "As the cook made it"])
  expect recent_labels(tab) == [] and tab.texts(css(".toasts")).join("") == ""
  expect tab.value(menu) == "rock"
  tab.click("Undo")
  expect seasoned_cards(tab) == [Recipe.sunny] and recent_labels(tab) == []
  expect tab.texts(css(".caption"))[0].starts_with("You've seasoned this bar.")
}

test "a pick leaves a seasoned groove in its place, and a tap that unseasons it moves it to the top" {
  tab = open_tab("/")
  click_all(tab, ["Add loud", spot(:bell, "3e"), "Clear", "Bell on 1: rest", "Clear"])
  seasoned = "Groove A: 1 bell, 8 spatulas, 2 shells, 3 toasters, 2 pins, seasoned"
  expect recent_labels(tab) == ["Groove B: 1 bell", seasoned]
  tab.type(menu, seasoned)
  expect recent_labels(tab) == ["Groove B: 1 bell", seasoned]
  tab.click("Bell on 1a: rest")
  expect recent_labels(tab) == [seasoned, "Groove B: 1 bell"]
}

test "Unpin all keeps the seasoning, and a new accent sends two bars of it to Recent as one groove" {
  tab = open_tab("/")
  click_all(tab, ["Add loud", spot(:bell, "3e"), "7/8", spot(:bell, "5&"), "Unpin all"])
  expect seasoned_cards(tab) == [Recipe.sunny] and recent_labels(tab) == []
  click_all(tab, ["Loud", "Bell on 1: medium"])
  expect tab.has_text(css(".toasts"), "Seasoning was lost from 2 bars.")
  expect recent_labels(tab) == ["Groove A: 1 bell, 8 spatulas, 2 shells, 3 toasters, seasoned"]
}

test "if two tabs give one letter to different grooves, each keeps its own until it's reloaded" {
  (first, second) = (open_tab("/"), open_tab("/"))
  for tab in [first, second] { tab.click("Clear") }
  first.set_storage_full(true)
  click_all(first, ["Bell on 1: rest", "Clear"])
  first.set_storage_full(false)
  click_all(second, ["Bell on 1: rest", "Bell on 2: rest", "Clear"])
  expect recent_labels(first) == ["Groove B: 2 bells", "Groove A: 1 bell"]
  expect recent_labels(second) == ["Groove A: 2 bells"]
  first.reload()
  expect recent_labels(first) == ["Groove A: 2 bells"]
}
