// Several tabs share one browser's memory. A long random session is compared with a plain model.
import format { Flat }
import random
import test_tabs { BrowserTab, css, open_tab }
import ./rules/groove { Groove }
import ./rules/notation
import ./rules/platter { Platter }
import ./rules/recent { Entry }
import ./rules/samples { random_groove }
import ./rules/specials { Special }
import ./sound/fake_speaker { FakeSpeaker }
import ./sound/speaker { Speaker }

with test_tabs, Speaker = FakeSpeaker {}

type Deed = tap | clear | special | recall | link_here | link_in_new_tab | bare_in_new_tab | reload

data Model { grooves: List<Groove>, remembered: Groove, recent: List<Groove> = [] }

fn Model.change(edit self, tab: Size, groove: Groove) {
  @grooves[tab] = groove
  @remembered = groove
}

fn Model.keep(edit self, take replaced: Groove, replacement: Groove) {
  if replaced == replacement or replaced == Groove {} { return }
  if Special.all.any(it => it.groove() == replaced) { return }
  @recent = [replaced] + @recent.filter(it => it != replaced)
  @recent.truncate(5)
}

fn link_to(groove: Groove) -> Text {
  "/?order={notation.write(groove.moments).join(".")}.five_four_32.sunny&bpm=100"
}

test "in three tabs, no groove that's replaced is lost, and the latest change is remembered" {
  set_time_limit(5m)
  start = Special.rock.groove()
  var rng = random.new(each(1, 2, 3))
  var model = Model { grooves: List.filled(3, start), remembered: start }
  var tabs: List<BrowserTab> = List.filled_by(3, _ => open_tab(link_to(start)))
  for _ in 0..60 {
    (at, deed) = (rng.below(3), Deed.all[rng.below(Deed.all.size)])
    var next = copy model.grooves[at]
    match deed {
      :tap => {
        step = rng.below(16)
        next.toggle_hit(:bell, step, :medium)
        tabs[at].click(css("#cell-0-{step}"))
      }
      :clear => {
        next = Groove {}
        if tabs[at].is_enabled("Clear") { tabs[at].click("Clear") }
      }
      :special => {
        next = Special.funk.groove()
        tabs[at].type("Today's specials", "Greasy Funk")
      }
      :recall => if not model.recent.is_empty() {
        index = rng.below(model.recent.size)
        next = copy model.recent[index]
        tabs[at].type("Today's specials", tabs[at].texts(css("optgroup option"))[index])
      }
      :link_here | :link_in_new_tab => {
        next = random_groove(u16(rng.below(1000)))
        model.keep(model.remembered, next)
        if deed is :link_here {
          tabs[at].visit(link_to(next))
        } else {
          tabs[at].close()
          tabs[at] = open_tab(link_to(next))
          model.change(at, next)
        }
      }
      :bare_in_new_tab => {
        tabs[at].close()
        tabs[at] = open_tab("/")
        next = copy model.remembered
        model.grooves[at] = next
      }
      :reload => tabs[at].reload()
    }

    if next != model.grooves[at] {
      if deed is not :tap { model.keep(model.grooves[at], next) }
      model.change(at, next)
    }

    // The model has no letters, so this compares what follows them in the labels.
    labels = model.recent.map(
      groove => Text(Entry { letter: :a, platter: Flat(Platter(groove)) }.label()[8..])
    )
    for index, tab in tabs {
      expect tab.address() == link_to(model.grooves[index])
      expect tab.texts(css("optgroup option")).map(label => Text(label[8..])) == labels
    }
  }
}
