// What's seen is what's heard. These compare the page's outputs with each other, and never ask the
// rules what they should be.
import clock { FakeClock }
import test_tabs { BrowserTab, css, open_tab, wait }
import ./reading { lines, new_lane, preview_lane }
import ./rules/groove { Voice }
import ./rules/link
import ./rules/notation
import ./rules/order { Order }
import ./rules/platter { Platter }
import ./rules/recipe { Recipe }
import ./rules/samples { all_meters, random_groove }
import ./sound/fake_speaker { FakeSpeaker }
import ./sound/midi_reader { read_song }
import ./sound/speaker { Speaker }

with Clock = FakeClock()
with test_tabs, Speaker = FakeSpeaker {}

// The first bar that was played, at 150 beats a minute.
fn heard_lane(voice: Voice, steps: Size) -> Text {
  played = Speaker.play.calls.map(call => call.args)
  var lane: List<Text> = List.filled(steps, "-")
  for note in played {
    :stroke(struck, accent) = note.sound else continue
    time = ((note.at - played[0].at) / 0.1).round_to(2)
    step = time.to_int_clamped()
    if struck != voice or step >= steps { continue }
    expect F64(step) == time and lane[step] == "-"
    lane[step] = accent.name[..1]
  }

  lane.join("")
}

// Carries each hit of the old lane along its line, of which it has to have just one.
fn lane_by_lines(tab: BrowserTab, voice: Voice, old_lane: Str, steps: Size) -> Text {
  var lane: List<Text> = List.filled(steps, "-"), starts = List<Int>()
  for line in lines(tab, voice.name, columns: max(20, steps)).words() {
    (start, end) = line.cut('>')
    from = (start.strip_suffix("x") else start).to_int() else panic("not a step")
    starts.push(from)
    if end?.to_int() is some(to) { lane[to] = old_lane[from..from + 1] }
  }

  expect starts == List.filled_by(16, step => Int(step)).filter(step => old_lane[step] != '-')
  lane.join("")
}

test "in every meter, the new bar, its lines, its card, its sound and its MIDI file agree" {
  set_time_limit(10m)
  index = each(0..all_meters.size)
  order = Order(Platter(random_groove(u16(index))), all_meters[index], Recipe.all[index % 3])
  steps = order.meter.steps()
  tab = open_tab("/?order={link.write(order)}&bpm=150")
  for label in ["MIDI to go", "New bar", "Play"] { tab.click(label) }
  for _ in 0..2 * steps { wait(50ms) }
  tab.click("Stop")

  song = read_song(tab.downloads()[0].body)
  expect [song.signature] == tab.texts(css(".signature b"))
  for voice in Voice.all {
    seen = new_lane(tab, voice.name).lower_ascii()
    expect heard_lane(voice, steps) == seen
    expect song.lanes()[Int(voice)] == seen
    expect preview_lane(tab, order.recipe.name, voice.name, steps) == seen
    expect lane_by_lines(tab, voice, notation.write_lane(order.groove().moments, voice), steps)
      == new_lane(tab, voice.name, only: ":not(.garnish)")
  }
}
