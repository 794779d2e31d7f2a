// Whatever someone does, and whenever they reload, their order is still there.
import test_tabs { BrowserTab, css, open_tab, wait }
import ./driving { cell, menu }
import ./reading { order_shown }
import ./rules/groove { Step, Voice }
import ./rules/meter { Signature }
import ./rules/recipe { Recipe }
import ./rules/specials { Special }
import ./sound/fake_speaker { FakeSpeaker }
import ./sound/speaker { Speaker }
import ./state/player { Tempo }

with test_tabs, Speaker = FakeSpeaker {}

table Button | label: Str {
  loud       | "Loud"
  pin        | "Pin"
  pin_all    | "Pin all"
  unpin_all  | "Unpin all"
  clear      | "Clear"
  undo       | "Undo"
  redo       | "Redo"
  copy_link  | "Copy link"
}

type Deed =
  | tap(Voice, Step)
  | season(Voice, Step)
  | press(Button)
  | special(Special)
  | meter(Signature, grouping: u8)
  | recipe(Recipe)
  | tempo(Tempo)
  | pause
  | back

type Deeds = List<Deed> where it.size <= 8

fn carry_out(tab: BrowserTab, deed: Deed) {
  match deed {
    :tap(voice, step) => tab.click(cell(voice, step))
    :season(voice, step) => if tab.count(css(".rack .choices :enabled")) > 0 {
      tab.click("Add loud")
      tab.click(css("#spot-{Int(voice)}-{step % 10}"))
    }
    :press(button) => if tab.is_enabled(button.label) { tab.click(button.label) }
    :special(special) => tab.type(menu, special.label)
    :meter(signature, grouping) => {
      tab.click(css(".signatures :nth-child({Int(signature) + 1})"))
      tab.click(css(".groupings :nth-child({grouping % signature.meters().size + 1})"))
    }
    :recipe(recipe) => tab.click(css(".recipe-{recipe.name}"))
    :tempo(tempo) => tab.type("Tempo", "{tempo}")
    :pause => wait(1s)
    :back => tab.back()
  }
}

test "a reload brings back the order and the tempo that were showing" (deeds: Deeds) {
  set_time_limit(120s)
  tab = open_tab("/")

  // These give Back somewhere to go without leaving the page.
  for index in 0..deeds.count(deed => deed is :back) { tab.visit("/#{index}") }
  for deed in deeds { carry_out(tab, deed) }

  // The buttons give the meter even while the refit is refused, and the tallies tell of seasoning.
  controls = css(".signatures [aria-pressed='true'], .groupings [aria-pressed='true'], .tally")
  (order, texts) = (order_shown(tab), tab.texts(controls))
  expect texts.size == 5
  tab.reload()
  expect order_shown(tab) == order and tab.texts(controls) == texts
}
