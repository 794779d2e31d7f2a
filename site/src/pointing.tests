// The caption and the lit line follow the pointer and the focus, which can be on different hits.
import test_tabs { css, open_tab }
import ./driving { tap_all }
import ./sound/fake_speaker { FakeSpeaker }
import ./sound/speaker { Speaker }

with test_tabs, Speaker = FakeSpeaker {}

test "on a touch screen, a hit that's pinned and then unpinned still tells its story" {
  set_time_limit(120s)
  tab = open_tab("/")
  tap_all(tab, ["5/8", "Pin", "Toaster on 3&: medium", "Toaster on 3&: medium, pinned"])

  expect tab.texts(css(".caption"))
    == ["Toaster pop on 3&: a medium syncopation, weight 4. It was dropped. Pin it to keep it."]
}

// Three hits of the rock groove.
table Spot | cell: Str    | story: Str {
  bell     | "#cell-0-0"  | "Bell ding on 1:"
  shell    | "#cell-2-12" | "Shell crack on 4:"
  toaster  | "#cell-3-10" | "Toaster pop on 3&:"
}

// With none, the move is to somewhere off the grid.
type Move = point(Spot?) | focus(Spot?)
type Moves = List<Move> where it.size <= 8

fn target(spot: Spot?) -> Text { css(spot?.cell else return "Pin") }

// The story is of the hit just reached, or else of one that still has the pointer or the focus.
fn expect_story_to_follow(moves: [Move], is_touch: Bool) {
  tab = open_tab("/")
  tab.click("Pin")
  var hovered: Spot? = none, focused: Spot? = none
  for move in moves {
    var reached: Spot? = none
    match move {
      :point(spot) if is_touch => {
        tab.tap(target(spot))
        (reached, focused) = (spot, spot)
      }
      :point(spot) => {
        tab.hover(target(spot))
        if spot != hovered { (reached, hovered) = (spot, spot) }
      }
      :focus(spot) => {
        tab.focus(target(spot))
        if spot != focused { (reached, focused) = (spot, spot) }
      }
    }

    told = Spot.all.first_where(spot => tab.has_text(css(".caption"), spot.story))
    expect told == (reached else hovered else focused)
      or told == (reached else focused else hovered)
    for spot in Spot.all {
      expect tab.count(css(".lit.voice-{spot.name}")) == if told == spot { 1 } else { 0 }
    }
  }
}

test "the story follows any moves of the mouse and the focus" (moves: Moves) {
  expect_story_to_follow(moves, is_touch: false)
}

// A finger needs Chromium, which is slow to start, so these are all made in one tab.
test "the story follows every pair of moves of a finger and the focus" {
  set_time_limit(180s)
  spots: List<Spot?> = [none, Spot.bell, Spot.shell, Spot.toaster]
  kinds = spots.map(spot => Move.point(spot)) + spots.map(spot => Move.focus(spot))
  var moves = List<Move>()
  for first in kinds {
    for second in kinds { moves.extend([first, second]) }
  }

  expect_story_to_follow(moves, is_touch: true)
}
