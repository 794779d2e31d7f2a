// The caption and the lit line follow the pointer and the focus, which can be on different hits.
import test_tabs { css, open_tab }
import ./sound/fake_speaker { FakeSpeaker }
import ./sound/speaker { Speaker }

with test_tabs, Speaker = FakeSpeaker {}

test "on a touch screen, a hit that's pinned and then unpinned still tells its story" {
  tab = open_tab("/")
  for label in ["5/8", "Pin", "Toaster on 3&: medium", "Toaster on 3&: medium, pinned"] {
    tab.tap(label)
  }

  expect tab.texts(css(".caption"))
    == ["Toaster pop on 3&: a medium syncopation, weight 4. It was dropped. Pin it to keep it."]
}
