// The worked example in README.md, step by step.
import test_tabs { css, open_tab }
import ./driving { click_all, menu }
import ./reading { new_lane, seasoned_cards, way_shown }
import ./rules/recipe { Recipe }
import ./sound/fake_speaker { FakeSpeaker }
import ./sound/speaker { Speaker }

with test_tabs, Speaker = FakeSpeaker {}

test "a first bar goes from opening the page to a rescued pop in 5/8" {
  tab = open_tab("/")
  expect tab.value(menu) == "rock" and way_shown(tab).starts_with("5/4")
  tab.click("5/8")
  expect way_shown(tab) == "5/8 3+2 10 steps, Sunny side up"
  expect tab.texts(css(".recipe-sunny .tally")) == ["8 kept, 2 squeezed, 4 dropped"]
  tab.click("Play")
  expect tab.is_visible("Stop") and new_lane(tab, "toaster") == "L-----m---"
  click_all(tab, ["Rescue", css(".scraps button:has(.voice-toaster)", text: "from 3&")])
  expect tab.has_text(css(".advice"), "The toaster pop from 3& can go only on 4&.")
  tab.click(css(".voice-toaster .open"))
  expect new_lane(tab, "toaster") == "L-----mm--" and seasoned_cards(tab) == [Recipe.sunny]
}
