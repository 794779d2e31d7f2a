// What's seen is what's heard. These compare the page's outputs with each other, and never ask the
// rules what they should be.
import clock { FakeClock }
import test_tabs { BrowserTab, css, open_tab }
import ./driving { click_all, listen_for }
import ./reading { heard_lane, lines, new_lane, preview_lane }
import ./rules/groove { Voice }
import ./rules/link
import ./rules/notation
import ./rules/order { Order }
import ./rules/platter { Platter, Way }
import ./rules/recipe { Recipe }
import ./rules/samples { all_meters, odd_ways, random_groove, random_platter }
import ./sound/fake_speaker { FakeSpeaker }
import ./sound/midi_reader { read_song }
import ./sound/speaker { Speaker }

with Clock = FakeClock()
with test_tabs, Speaker = FakeSpeaker {}

// Carries each hit of the old lane along its line, of which it has to have just one.
fn lane_by_lines(tab: BrowserTab, voice: Voice, old_lane: Str, steps: Size) -> Text {
  var lane: List<Text> = List.filled(steps, "-"), starts = List<Int>()
  for line in lines(tab, voice.name, columns: max(20, steps)).words() {
    (start, end) = line.cut('>')
    from = (start.strip_suffix("x") else start).to_int() else panic("not a step")
    starts.push(from)
    if end?.to_int() is some(to) { lane[to] = old_lane[from..from + 1] }
  }

  expect starts == List.filled_by(16, step => Int(step)).filter(step => old_lane[step] != '-')
  lane.join("")
}

test "in every meter, the new bar, its lines, its card, its sound and its MIDI file agree" {
  set_time_limit(10m)
  index = each(0..all_meters.size)
  way = Way { meter: all_meters[index], recipe: Recipe.all[index % 3] }
  expect_outputs_to_agree(Order(Platter(random_groove(u16(index))), way))
}

test "at every odd length, they all agree about a seasoned bar" {
  set_time_limit(10m)
  (index, seed) = each((1, 1), (8, 6), (26, 2), (30, 5), (40, 10), (57, 11))
  way = odd_ways[index]
  order = Order(random_platter(u16(seed), [way]), way)
  expect order.is_seasoned()
  expect_outputs_to_agree(order)
}

fn expect_outputs_to_agree(order: Order) {
  steps = order.way.meter.steps()
  tab = open_tab("/?order={link.write(order)}&bpm=150")
  click_all(tab, ["MIDI to go", "New bar", "Play"])
  listen_for(100ms * steps)
  tab.click("Stop")

  song = read_song(tab.downloads()[0].body)
  expect [song.signature] == tab.texts(css(".signature b"))
  for voice in Voice.all {
    seen = new_lane(tab, voice.name).lower_ascii()
    expect heard_lane(voice, steps) == seen
    expect song.lanes()[Int(voice)] == seen
    expect preview_lane(tab, order.way.recipe.name, voice.name, steps) == seen
    expect lane_by_lines(tab, voice, notation.write_lane(order.groove().moments, voice), steps)
      == new_lane(tab, voice.name, only: ":not(.added)")
  }
}
