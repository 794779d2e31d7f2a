import test_tabs { css, open_tab }
import ./driving { click_all, menu }
import ./reading { left_edge, lines, new_lane, old_lane }

with test_tabs

test "the page opens on a rock groove, refitted into 5/4" {
  tab = open_tab("/")
  expect old_lane(tab, "toaster") == "L-------m-m-----"
  expect new_lane(tab, "toaster") == "L-----------m-m-----"
  expect new_lane(tab, "spatula") == "m-s-m-s-s-s-m-s-m-s-"
  expect tab.count(css(".serving.added")) == 2
  expect lines(tab, "toaster") == "0>0 8>12 10>14"
  expect tab.texts(css(".signature")) == ["5/4 3+2 20 steps"]
}

test "each bar length draws its own number of steps" {
  tab = open_tab("/")
  for (label, steps) in [("7/4", 28), ("9/4", 36), ("5/8", 10), ("7/8", 14), ("9/8", 18)] {
    tab.click(css("button", text: label))
    expect tab.count(css(".plate i")) == steps
    expect tab.count(css(".served .counts span")) == steps
  }
}

test "the grouping decides where the extra time goes" {
  tab = open_tab("/")
  tab.click("7/4")
  expect tab.texts(css(".groupings button")) == ["2+2+3", "2+3+2", "3+2+2"]
  expect lines(tab, "shell", columns: 28) == "4>8 12>20"
  tab.click("3+2+2")
  expect lines(tab, "shell", columns: 28) == "4>4 12>20"
  expect tab.count(css(".plate:first-child i")) == 12
}

test "dropped hits are crossed out, and come back in 4/4" {
  tab = open_tab("/")
  tab.click("5/8")
  expect lines(tab, "spatula") == "0>0 2>2 4>4 6x 8>6 10x 12>8 14x"
  expect tab.count(css(".cross")) == 4
  tab.click("Back to 4/4")
  expect new_lane(tab, "spatula") == "m-s-m-s-m-s-m-s-"
  expect new_lane(tab, "toaster") == "L-------m-m-----"
  expect tab.count(css(".cross")) == 0
}

test "three recipes are offered, and choosing one redraws the bar" {
  tab = open_tab("/")
  expect tab.texts(css(".tally"))
    == ["14 kept, 2 added", "10 kept, 4 stretched", "7 kept, 2 stretched, 5 dropped"]
  expect ["sunny", "scrambled", "boiled"].map(it => tab.count(css(".recipe-{it} circle")))
    == [16, 14, 9]

  // Each step of a preview is 12 wide, so the middle of step 6 is at 78.
  expect tab.count(css(".recipe-scrambled .voice-shell[cx='78']")) == 1

  tab.click(css(".recipe-scrambled"))
  expect new_lane(tab, "shell") == "------L---------l---"
  expect lines(tab, "shell") == "4>6 12>16"
  tab.press("right")
  expect new_lane(tab, "shell") == "--------L-------l---"
  expect lines(tab, "toaster") == "0>0 8>12 10x"
}

test "heavier hits have thicker lines" {
  tab = open_tab("/")

  // Each backbeat weighs 15, and each of the four soft scrapes weighs 1.
  expect tab.count(css(".line.voice-shell[stroke-width='5']")) == 2
  expect tab.count(css(".line.voice-spatula[stroke-width='1.5']")) == 4
}

test "in a long bar, plates go by the new bar's scale and crosses by the old one's" {
  tab = open_tab("/")
  tab.click("9/4")
  tab.click(css(".recipe-boiled"))
  expect [1, 2, 3, 4].map(it => left_edge(tab, ".plate:nth-child({it})")) == [0, 22, 44, 67]

  // The last hit that's dropped is on step 14, which runs from 70% to 75%.
  expect left_edge(tab, ".cross:last-child") == 72
}

test "a bar of eighths is counted in eighths" {
  tab = open_tab("/")
  tab.click("7/8")
  expect tab.texts(css(".served .counts span")).join("") == "1&2&3&4&5&6&7&"
}

test "pointing at a hit lights its line and tells its story" {
  tab = open_tab("/")
  tab.click("5/8")
  tab.hover("Shell on 4: loud")
  expect tab.texts(css(".caption"))
    == ["Shell crack on 4: a loud backbeat, weight 15. It was squeezed, and lands on 5."]
  expect tab.count(css(".lit")) == 1 and tab.count(css(".lit.voice-shell.squeezed")) == 1
  tab.hover("Toaster on 3&: medium")
  expect tab.texts(css(".caption"))
    == ["Toaster pop on 3&: a medium syncopation, weight 4. It was dropped. Pin it to keep it."]
  tab.hover("Play")
  expect tab.count(css(".lit")) == 0
}

test "the ticket has each hit's weight and fate" {
  tab = open_tab("/")
  tab.click("5/8")
  tab.click("The ticket: how each hit was weighed")
  rows = tab.texts(css(".ticket tbody tr", showing: "("))
  expect rows.size == 14
  expect rows[2] == "1 Toaster pop, pinned anchor (6) loud (×3) 18 kept 1"
  expect rows[8] == "3 Toaster pop pulse (4) medium (×2) 8 kept 4"
  expect rows[12] == "4 Shell crack backbeat (5) loud (×3) 15 squeezed 5"
  expect rows[13] == "4& Spatula scrape timekeeper (1) soft (×1) 1 dropped –"
}

test "while the refit is refused, the caption and the ticket give weights, but no fates" {
  tab = open_tab("/")
  tab.type(menu, "Lunch Rush")
  click_all(tab, ["Pin all", "5/8", "The ticket: how each hit was weighed"])
  tab.hover("Toaster on 1: loud, pinned")
  expect tab.texts(css(".caption")) == ["Toaster pop on 1: a loud anchor, weight 18."]
  expect tab.has_text(css(".refusal"), "16 different steps, and a bar of 5/8 has only 10.")
  rows = tab.texts(css(".ticket tbody tr", showing: "("))
  expect rows.size == 27
  expect rows[2] == "1 Toaster pop, pinned anchor (6) loud (×3) 18"
  expect tab.texts(css(".heft")).join(" ")
    == "9 3 18 1 2 4 1 3 15 1 2 1 2 3 8 1 6 2 1 4 3 15 1 2 2 1 4"
  tab.click("Make it 9/8")
  expect tab.texts(css(".ticket tbody tr", showing: "("))[2] == "{rows[2]} kept 1"
}

test "the caption speaks of 4/4, an empty groove and a refusal" {
  tab = open_tab("/")
  tab.click("Back to 4/4")
  expect tab.texts(css(".caption")) == ["Back in four, with every hit just where you left it."]
  tab.click("Clear")
  expect tab.texts(css(".caption"))[0].starts_with("The griddle is bare.")
  tab.type(menu, "Lunch Rush")
  click_all(tab, ["Pin all", "5/8"])
  expect tab.texts(css(".caption"))[0].starts_with("Choose Pin and tap a pinned hit to unpin it.")
}
