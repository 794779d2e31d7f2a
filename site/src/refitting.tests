// Particular orders, opened by their links.
import test_tabs { BrowserTab, css, open_tab }
import ./driving { click_all, menu }
import ./reading { lines, new_lane }
import ./rules/groove { Voice }
import ./rules/recipe { Recipe }
import ./sound/fake_speaker { FakeSpeaker }
import ./sound/speaker { Speaker }

with test_tabs, Speaker = FakeSpeaker {}

test "hard-boiled keeps all four strokes of a plain beat" {
  tab = open_tab(
    "/?order=----------------.----------------.----m-------m---.l-------l-------.five_four_32.boiled"
  )
  expect new_lane(tab, "toaster") == "l-----------l-------"
  expect new_lane(tab, "shell") == "--------m-------m---"
}

test "hard-boiled keeps mid backbeats that are below the average, but not soft ones" {
  tab = open_tab(
    "/?order=l---------------.m---m---m---m---.----m-------m---.l-------m-------.seven_eight_223.boiled"
  )
  expect new_lane(tab, "spatula") == "m---m---m---m-"
  expect new_lane(tab, "shell") == "----m-------m-"
  click_all(tab, ["Soft", "Shell on 2: medium", "Shell on 4: medium"])
  expect new_lane(tab, "spatula") == "m-------m-----"
  expect new_lane(tab, "shell") == "--------------"
  expect new_lane(tab, "toaster") == "l-------m-----"
}

test "pinning a shell that survives doesn't drop a bell" {
  tab = open_tab(
    "/?order=--m----mmm----s-.ss----l------l--.---l-ms------M-s.--M----------m-s.five_eight_23.scrambled"
  )
  before = Voice.all.map(voice => lines(tab, voice.name))
  click_all(tab, ["Pin", "Shell on 4a: soft"])
  expect tab.is_visible("Shell on 4a: soft, pinned")
  expect Voice.all.map(voice => lines(tab, voice.name)) == before
}

// What each card says about being the same as another.
fn likenesses(tab: BrowserTab) -> List<Text> {
  Recipe.all.map(recipe => tab.texts(css(".recipe-{recipe.name} .same")).join(""))
}

test "in an odd meter, a card names the first card that has the same bar" {
  tab = open_tab(
    "/?order=----------------.----------------.----L-------L---.L-------M-------.seven_eight_223.sunny"
  )
  expect likenesses(tab) == ["", "", "Same as Sunny side up"]
  tab.click(css(".recipe-boiled"))
  expect tab.texts(css("[aria-selected='true'] .recipe-boiled .same")) == ["Same as Sunny side up"]
  click_all(tab, ["9/4", "2+2+2+3"])
  expect likenesses(tab) == ["", "Same as Sunny side up", "Same as Sunny side up"]
  tab.click("Back to 4/4")
  expect likenesses(tab) == ["", "", ""]
}

test "a card can be the same as Scrambled's" {
  tab = open_tab(
    "/?order=----------------.m---------------.----------------.l---------------.five_four_32.sunny"
  )
  expect likenesses(tab) == ["", "", "Same as Scrambled"]
}

test "no card is the same as another while the refit is refused" {
  tab = open_tab("/")
  tab.type(menu, "Lunch Rush")
  click_all(tab, ["Pin all", "5/8"])
  expect tab.is_visible("Can't do it, hon.") and likenesses(tab) == ["", "", ""]
}
