# Reviews

## 2027-01-08, at a4d27cc

Two small bugs, both in Recent. None was found in the refit, the seasoning, Steady spatula, links, the timing of the sound or the MIDI file.

### What was tried

All of it was in Chromium, with touch emulated. Nobody listened to the sound.

- 16 random grooves in all 60 odd bars, read back from the page and compared with README.md's rules for steps, pins, refusals, order and each recipe's places.
- About 700 random deeds by mouse and finger, compared with a separate model: each act of seasoning, pins, Undo, Redo, reloads, a bare address, the trip to 4/4 and the MIDI file.
- The fullest groove, steadied in all 60 bars, with five more like it in Recent, through a reload, Clear, Undo and another browser.
- Two tabs, Back and Forward to a page that really was asleep, storage that's blocked or full, and damaged links.
- Copy link and a reload straight after a sweep of the tempo, seasoning while it plays at 180, sorting the ticket, and taps on the new bar at widths from 320 to 2,200.

### Bugs

**1. Once storage is full, Recent shows a groove and then loses it, with room to spare.**

- Input: press Clear, tap in one bell, and press Clear. Fill the site's localStorage, as another page on the same host could. Tap in two bells and press Clear: Recent has "Groove B: 2 bells" and "Groove A: 1 bell". Tap in three bells and press Clear.
- Right answer: C with 3 bells, B with 2 and A with 1, while the tab is open. README.md says that a groove keeps its letter, that only the oldest of five goes, and that the page works without storage. That's what it gives when storage is blocked altogether.
- What it did: "Groove B: 3 bells" and "Groove A: 1 bell", with no warning. The two-bell groove is gone, and another has its letter. A seasoned one goes the same way, just after the page has said "Your seasoning went to Recent". Only Undo can still reach it.

**2. In the groove list, the Up arrow can't get out of Recent.**

- Input: press Clear, tap in one bell, press Clear, tap in two bells, and press Clear. Pick Groove A. With the focus on the closed list, press Up eight times.
- Right answer: Groove B, then Lunch Rush, and so on up through the specials, as in any list.
- What it did: B, A, B, A, B, A, B, A. With five in Recent, it goes round all five. Nothing is lost, and Home still reaches the specials.

### For the owner to decide

Each of these was seen, and follows the rules as they're written.

- **Trying the oldest groove in Recent can lose it.** With five in Recent and a sixth of your own on the grid, pick the oldest, press Undo, and tap any step. The pick pushed it out, Undo didn't put it back, and the tap ends Redo. Nothing warns of it. Should a pick spare the groove that's being picked?
- **Closing a tab can lose its groove.** Open two tabs, tap in a groove in the first, and close it. Choose 7/8 in the second, and close that. The page now opens with Blue Plate Rock, and Recent is empty. Should a groove of your own go to Recent when another tab's change takes its place?
- **One stray tap on the groove takes off all its seasoning, and only Undo brings it back.** The page says so, but tapping the stroke out again doesn't restore it, and after a reload it's gone for good. Should it go to Recent, as it does on Clear?
- **Steady spatula leaves a pinned scrape between the eighth notes,** and says so. README.md already asks about this.
- **On a touch screen under 351 wide, the page scrolls sideways,** since Help overhangs. It fits at 360 and 390.
