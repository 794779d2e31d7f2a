// Several tabs share one browser's memory. A long random session is compared with a plain model.
import format { Flat }
import random
import test_tabs { BrowserTab, css, open_tab }
import ./driving { cell, click_all, menu }
import ./reading { parse_label, recent_labels }
import ./rules/groove { Groove }
import ./rules/link
import ./rules/meter { Signature }
import ./rules/order { Order }
import ./rules/platter { Platter, Way }
import ./rules/recent { Entry }
import ./rules/samples { random_platter }
import ./rules/specials { Special }
import ./sound/fake_speaker { FakeSpeaker }
import ./sound/speaker { Speaker }

with test_tabs, Speaker = FakeSpeaker {}

type Deed =
  | tap
  | season
  | clear
  | special
  | recall
  | link_here
  | link_in_new_tab
  | bare_in_new_tab
  | reload

data Model { grooves: List<Platter>, remembered: Platter, recent: List<Platter> = [] }

fn Model.change(edit self, tab: Size, groove: Platter) {
  @grooves[tab] = groove
  @remembered = groove
}

fn Model.keep(edit self, take replaced: Platter, replacement: Platter, is_pick: Bool = false) {
  if replaced == replacement or replaced == Platter(Groove {}) { return }
  if Special.all.any(it => Platter(it.groove()) == replaced) { return }
  if is_pick and @recent.has(replaced) { return }
  @recent = [replaced] + @recent.filter(it => it != replaced)
  if @recent.size > 5 {
    _ = @recent.remove(if is_pick and @recent[5] == replacement { 4 } else { 5 })
  }
}

const way = Way { meter: Signature.five_four.usual_meter(), recipe: :sunny }

fn link_to(groove: Platter) -> Text { "/?order={link.write(Order(groove, way))}&bpm=100" }

test "in three tabs, no groove that's replaced is lost, and the latest change is remembered" {
  set_time_limit(5m)
  start = Platter(Special.rock.groove())
  var rng = random.new(each(1, 2, 3))
  var model = Model { grooves: List.filled(3, start), remembered: start }
  var tabs: List<BrowserTab> = List.filled_by(3, _ => open_tab(link_to(start)))
  for _ in 0..60 {
    (at, deed) = (rng.below(3), Deed.all[rng.below(Deed.all.size)])
    var next = copy model.grooves[at]
    match deed {
      :tap => {
        step = rng.below(16)
        var edited = next.groove
        edited.toggle_hit(:bell, step, :medium)
        next = Platter(edited)
        tabs[at].click(cell(:bell, step))
      }
      :season => {
        // In this bar, the cook puts no bell on the third beat.
        step = 8 + rng.below(4)
        is_there = next.seasoned.get(way)?.stroke(:bell, step) is not none
        next = next.with_act(
          way,
          if is_there { :take_away(:bell, step) } else { :add(:bell, step, :soft) },
        )
        click_all(tabs[at], ["Add soft", css("#spot-0-{step}")])
      }
      :clear => {
        next = Platter(Groove {})
        if tabs[at].is_enabled("Clear") { tabs[at].click("Clear") }
      }
      :special => {
        next = Platter(Special.funk.groove())
        tabs[at].type(menu, "Greasy Funk")
      }
      :recall => if not model.recent.is_empty() {
        index = rng.below(model.recent.size)
        next = copy model.recent[index]
        tabs[at].type(menu, recent_labels(tabs[at])[index])
      }
      :link_here | :link_in_new_tab => {
        next =
          random_platter(u16(rng.below(1000)), [Way { ..way, recipe: :boiled }][..rng.below(2)])
        model.keep(model.remembered, next)
        if deed is :link_here {
          tabs[at].visit(link_to(next))
        } else {
          tabs[at].close()
          tabs[at] = open_tab(link_to(next))
          model.change(at, next)
        }
      }
      :bare_in_new_tab => {
        tabs[at].close()
        tabs[at] = open_tab("/")
        next = copy model.remembered
        model.grooves[at] = next
      }
      :reload => tabs[at].reload()
    }

    if next != model.grooves[at] {
      is_kept = if deed is :tap { model.grooves[at].is_seasoned() } else { deed is not :season }
      if is_kept {
        model.keep(model.grooves[at], next, is_pick: deed is :special | :recall)
      }

      model.change(at, next)
    }

    // The model has no letters, so this compares what follows them in the labels.
    labels = model.recent.map(groove => Entry { letter: :a, platter: Flat(groove) }.label())
    contents = labels.map(label => parse_label(label).contents)
    for index, tab in tabs {
      expect tab.address() == link_to(model.grooves[index])
      expect recent_labels(tab).map(it => parse_label(it).contents) == contents
    }
  }
}
