import clock { FakeClock }
import test_tabs { css, open_tab, wait }
import ./driving { click_all, listen_for, menu }
import ./reading { new_bar, old_bar }
import ./sound/fake_speaker { FakeSpeaker }
import ./sound/speaker { Speaker }
import ./sound/synth { Sound }

with Clock = FakeClock()
with test_tabs, Speaker = FakeSpeaker {}

// The steps on which a sound was played, counted from the first sound of all. At 100 beats a minute
// a step lasts 0.15 seconds.
fn heard(sound: Sound, step_seconds: F64 = 0.15) -> List<F64> {
  played = Speaker.play.calls.map(call => call.args)
  played
    .filter(it => it.sound == sound)
    .map(it => ((it.at - played[0].at) / step_seconds).round_to(2))
}

test "the cook alternates a bar of 16 steps with one of 20" {
  tab = open_tab("/")
  tab.click("Play")
  listen_for(10.5s)
  expect heard(:stroke(:toaster, :loud)) == [0, 16, 36, 52]
  expect heard(:stroke(:shell, :loud)) == [4, 12, 20, 32, 40, 48, 56, 68]
}

test "every bar length is heard in full, twice round" {
  set_time_limit(120s)
  (label, steps) = each(
    ("7/4", 28.0),
    ("9/4", 36.0),
    ("5/8", 10.0),
    ("7/8", 14.0),
    ("9/8", 18.0),
    ("Back to 4/4", 16.0),
  )
  tab = open_tab("/?bpm=150")
  tab.click(label)
  tab.click("Play")
  listen_for(100ms * (2 * (16 + steps.to_int_clamped()) + 2))
  expect heard(:stroke(:toaster, :loud), step_seconds: 0.1)
    == [0.0, 16.0, 16.0 + steps, 32.0 + steps, 32.0 + 2.0 * steps]
}

test "a new tempo, recipe or routine in the middle of a bar neither skips a step nor repeats one" {
  tab = open_tab("/")
  tab.click("Play")

  // Step 8 is the first that hasn't been handed to the speaker. From there each lasts twice as
  // long.
  listen_for(150ms * 7 + 75ms)
  tab.type("Tempo", "50")
  tab.click("New bar")
  tab.press("2")
  listen_for(300ms * 16)
  expect heard(:stroke(:spatula, :soft)) == [2, 6, 12, 20, 30]
  expect heard(:stroke(:shell, :loud)) == [4, 16, 36]
}

test "after Stop, the cook starts again from the top of the old bar" {
  tab = open_tab("/")
  tab.click("Play")
  listen_for(150ms * 18)
  tab.click("Stop")
  listen_for(150ms * 2)
  tab.click("Play")
  listen_for(150ms * 18)
  restart = heard(:stroke(:bell, :medium))[2]
  expect heard(:stroke(:toaster, :loud))[2..].map(step => (step - restart).round_to(2)) == [0, 16]
}

test "the new bar alone, faster, with its groups tapped out" {
  tab = open_tab("/")
  tab.click("7/8")
  tab.click("2+3+2")
  tab.click("New bar")
  tab.type("Tempo", "150")
  tab.click("Play")
  listen_for(1.5s)
  expect heard(:high_tap, step_seconds: 0.1) == [0, 4, 10, 14]
  expect heard(:low_tap, step_seconds: 0.1) == [2, 6, 8, 12]
}

test "the old bar alone, with no taps" {
  tab = open_tab("/")
  tab.click("Old bar")
  tab.click("Tap the count")
  tab.click("Play")
  listen_for(6s)
  expect heard(:stroke(:toaster, :loud)) == [0, 16, 32] and heard(:high_tap).is_empty()
}

test "the hits and lines that are lit are the ones being heard, and Stop ends it all" {
  tab = open_tab("/")
  tab.click("Play")

  // This is halfway through step 12 of the new bar, which came from step 8.
  listen_for(150ms + 150ms * 28 + 75ms)
  expect tab.texts(css(".counts .now")) == ["4"] and tab.count(css(".served .counts .now")) == 1
  expect tab.count(css(".serving.struck")) == 2 and tab.count(css(".cell.struck")) == 0
  expect tab.count(css(".line.lit[d^='M 4']")) == 2 and tab.count(css(".line.lit")) == 2

  tab.click("Stop")
  played = Speaker.play.calls.size
  listen_for(2s)
  expect Speaker.play.calls.size == played and Speaker.hush.calls.size == 1
  expect tab.count(css(".struck, .lit, .now")) == 0
}

test "the picture waits for slow headphones" with Speaker = FakeSpeaker { lag: 0.3 } {
  tab = open_tab("/")
  tab.click("Play")
  listen_for(150ms + 300ms + 150ms * 4 + 75ms)
  expect tab.texts(css(".counts .now")) == ["2"]
}

test "the kitchen moves with the strokes, and lights the slip of the bar being played" {
  tab = open_tab("/")
  tab.click("Play")
  listen_for(225ms)
  expect tab.texts(css(".slip.playing .meter")) == ["4/4"]
  expect tab.count(css(".toaster.moving, .service-bell.moving, .spatula-arm.moving")) == 3
  expect tab.count(css(".egg-arm.moving")) == 0
  listen_for(150ms * 16)
  expect tab.texts(css(".slip.playing .meter")) == ["5/4"]
    and tab.count(css(".egg-arm.moving")) == 1
  tab.click("Stop")
  expect tab.count(css(".moving, .playing")) == 0
}

test "the cook chants the grouping, a syllable to each count" {
  tab = open_tab("/")
  expect tab.texts(css(".word")) == ["BUTtermilk", "PANcake"]
  click_all(tab, ["7/8", "New bar", "Play"])
  expect tab.texts(css(".word")) == ["BAcon", "PANcake", "HAMburger"]
  listen_for(150ms + 150ms * 10 + 75ms)
  expect tab.texts(css(".spoken")) == ["bur"]
}

test "a bar that's shortened while it's playing ends at once" {
  tab = open_tab("/")
  tab.click("9/4")
  tab.click("New bar")
  tab.click("Play")
  listen_for(150ms * 19 + 75ms)
  tab.click("5/8")
  listen_for(2s)
  expect heard(:stroke(:toaster, :loud)) == [0, 20, 30]
}

test "while a refit is refused, the cook plays the old bar" {
  tab = open_tab("/")
  tab.type(menu, "Lunch Rush")
  click_all(tab, ["Pin all", "7/8", "New bar", "Play"])
  listen_for(6s)
  expect heard(:stroke(:toaster, :loud)) == [0, 16, 32]
}

test "after a stall the cook goes on, and doesn't play all that he missed at once" {
  tab = open_tab("/")
  tab.click("Play")
  wait(30s)
  listen_for(500ms)
  expect heard(:stroke(:toaster, :loud)) == [0] and heard(:stroke(:shell, :loud)).size == 1
}

test "a hit is heard as it's placed, but not over the groove" {
  tab = open_tab("/")
  tab.click("Shell on 4a: rest")
  expect heard(:stroke(:shell, :medium)).size == 1
  tab.click("Play")
  tab.click("Shell on 4e: rest")
  expect heard(:stroke(:shell, :medium)).size == 1
}

test "a browser with no sound says so" {
  Speaker.switch_on.answer_next(:unavailable)
  tab = open_tab("/")
  tab.click("Play")
  expect tab.is_visible("This browser won't make any sound just now.") and tab.is_visible("Play")
}

test "a groove comes home unchanged from being played in every meter, grouping and recipe" {
  set_time_limit(120s)
  lanes: List<Text> = [
    "l-------S-----m-", "msMsmsMsmsLsmsMs", "-S--L--S-S--L--s", "L--M-M--m--M----",
  ]
  tab = open_tab("/?order={lanes.join(".")}.five_four_32.sunny")
  tab.click("Play")
  for signature in ["5/4", "7/4", "9/4", "5/8", "7/8", "9/8"] {
    tab.click(css(".signatures button", text: signature))
    expect tab.is_visible("Can't do it, hon.") == (signature == "5/8")
    for grouping in tab.texts(css(".groupings button")) {
      tab.click(css(".groupings button", text: grouping))
      for key in ["1", "2", "3"] {
        tab.press(key)
        listen_for(75ms)
      }
    }
  }

  tab.click("Back to 4/4")
  expect old_bar(tab) == lanes and new_bar(tab) == lanes
  expect tab.is_visible("Stop") and tab.is_disabled("Undo")
}
