// The last order and tempo outlast their tab.
import test_tabs { css, open_blank_tab, open_tab, wait }
import ./driving { click_all, menu }
import ./reading { old_lane, order_shown }
import ./sound/fake_speaker { FakeSpeaker }
import ./sound/speaker { Speaker }

with test_tabs, Speaker = FakeSpeaker {}

const rock = "m---------------.m-s-m-s-m-s-m-s-.----L-------l---.L-------m-m-----"
const lone_bell = "-l--------------.----------------.----------------.----------------"
const bell_link = "/?order={lone_bell}.nine_eight_333.boiled"
const the_usual = "{rock} | 5/4 3+2 20 steps, Sunny side up | 100 bpm"

test "a bare address brings back the last order and tempo, in this browser alone" {
  tab = open_tab("/")
  expect order_shown(tab) == the_usual and tab.address() == "/"
  click_all(tab, ["Loud", "Bell on 3: rest", "7/8", "2+2+3", css(".recipe-scrambled")])

  tab.type("Tempo", "132")
  tab.close()
  edited = rock.replace("m---------------", "m-------l-------")
  expect order_shown(open_tab("/")) == "{edited} | 7/8 2+2+3 14 steps, Scrambled | 132 bpm"
  expect order_shown(open_tab("/", browser: "phone")) == the_usual
}

test "a link wins over the remembered order and tempo, and is then remembered" {
  open_tab("/").type("Tempo", "132")
  linked = "{lone_bell} | 9/8 3+3+3 18 steps, Hard-boiled | 100 bpm"
  expect order_shown(open_tab(bell_link)) == linked
  expect order_shown(open_tab("/")) == linked
  expect order_shown(open_tab("/?bpm=60")) == linked.replace("100", "60")
}

test "a damaged link says so, and brings back the remembered order" {
  first = open_tab("{bell_link}&bpm=77")
  tab = open_tab("/?order=toast")
  expect tab.is_visible("The cook couldn't read the order in that link, so here's your last one.")
  expect order_shown(tab) == order_shown(first)
  wait(1s)
  expect tab.address() == "/?order=toast"
  expect order_shown(open_tab("/")) == order_shown(first)
}

test "the latest change is remembered, and no tab changes another's order" {
  first = open_tab(bell_link)
  second = open_tab("/")
  before = order_shown(second)
  first.click("5/8")
  wait(1s)
  expect order_shown(second) == before
  second.reload()
  expect order_shown(second) == before
  expect order_shown(open_tab("/")) == order_shown(first)

  second.type("Tempo", "90")
  first.reload()
  expect order_shown(first) == "{lone_bell} | 5/8 3+2 10 steps, Hard-boiled | 100 bpm"
  first.close()
  expect order_shown(open_tab("/")) == before.replace("100", "90")
}

test "Back to an older address of the same page isn't a change" {
  first = open_tab("/")
  first.visit("/#top")
  first.click("7/4")
  second = open_tab(bell_link)
  first.back()
  wait(1s)
  expect order_shown(open_tab("/")) == order_shown(second)
}

test "if nothing can be stored, the page works by its address alone, and doesn't complain" {
  (full, roomy) = (open_blank_tab(), open_blank_tab(browser: "phone"))
  full.set_storage_full(true)
  for tab in [full, roomy] {
    tab.visit("/")
    tab.click("Bell on 3: rest")
  }

  expect full.screen() == roomy.screen()
  full.reload()
  expect old_lane(full, "bell") == "m-------m-------"
}

test "if what's stored can't be read, the page opens as on a first visit" {
  first = open_tab("{bell_link}&bpm=77")
  stored = first.stored(:local, "last-order") else panic("nothing was stored")
  (good, bad) = each((stored[..], "toast"), ("77", "9000"), ("[3,3,3]", "[3,3]"), ("loud", "burnt"))
  first.store(:local, "last-order", stored.replace(good, bad))
  tab = open_tab("/")
  expect order_shown(tab) == the_usual
  tab.click("7/4")
  expect order_shown(open_tab("/")) == order_shown(tab)
}

test "a link's tempo is taken from 50 to 180, and with any other it opens at 100" {
  (bpm, opens_at) = each((50, 50), (180, 180), (49, 100), (181, 100))
  tab = open_tab("/")
  tab.type("Tempo", "132")
  tab.visit("/?order={rock}.seven_eight_223.sunny&bpm={bpm}")
  expect order_shown(tab) == "{rock} | 7/8 2+2+3 14 steps, Sunny side up | {opens_at} bpm"
}

test "a valid tempo is taken even from a link whose order can't be read" {
  tab = open_tab("/?order=toast&bpm=77")
  expect tab.is_visible("The cook couldn't read the order in that link, so here's the usual.")
  expect order_shown(tab) == the_usual.replace("100", "77") and tab.value(menu) == "rock"
}
