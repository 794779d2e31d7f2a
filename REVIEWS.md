# Reviews

## 2027-01-08, at a4d27cc

Two small bugs, both in Recent. None was found in the refit, the seasoning, Steady spatula, links, the timing of the sound or the MIDI file.

### What was tried

All of it was in Chromium, with touch emulated. Nobody listened to the sound.

- 16 random grooves in all 60 odd bars, read back from the page and compared with README.md's rules for steps, pins, refusals, order and each recipe's places.
- About 700 random deeds by mouse and finger, compared with a separate model: each act of seasoning, pins, Undo, Redo, reloads, a bare address, the trip to 4/4 and the MIDI file.
- The fullest groove, steadied in all 60 bars, with five more like it in Recent, through a reload, Clear, Undo and another browser.
- Two tabs, Back and Forward to a page that really was asleep, storage that's blocked or full, and damaged links.
- Copy link and a reload straight after a sweep of the tempo, seasoning while it plays at 180, sorting the ticket, and taps on the new bar at widths from 320 to 2,200.

### Bugs

**1. Once storage is full, Recent shows a groove and then loses it, with room to spare.**

- Input: press Clear, tap in one bell, and press Clear. Fill the site's localStorage, as another page on the same host could. Tap in two bells and press Clear: Recent has "Groove B: 2 bells" and "Groove A: 1 bell". Tap in three bells and press Clear.
- Right answer: C with 3 bells, B with 2 and A with 1, while the tab is open. README.md says that a groove keeps its letter, that only the oldest of five goes, and that the page works without storage. That's what it gives when storage is blocked altogether.
- What it did: "Groove B: 3 bells" and "Groove A: 1 bell", with no warning. The two-bell groove is gone, and another has its letter. A seasoned one goes the same way, just after the page has said "Your seasoning went to Recent". Only Undo can still reach it.

**2. In the groove list, the Up arrow can't get out of Recent.**

- Input: press Clear, tap in one bell, press Clear, tap in two bells, and press Clear. Pick Groove A. With the focus on the closed list, press Up eight times.
- Right answer: Groove B, then Lunch Rush, and so on up through the specials, as in any list.
- What it did: B, A, B, A, B, A, B, A. With five in Recent, it goes round all five. Nothing is lost, and Home still reaches the specials.

### For the owner to decide

Each of these was seen, and follows the rules as they're written.

- **Trying the oldest groove in Recent can lose it.** With five in Recent and a sixth of your own on the grid, pick the oldest, press Undo, and tap any step. The pick pushed it out, Undo didn't put it back, and the tap ends Redo. Nothing warns of it. Should a pick spare the groove that's being picked?
- **Closing a tab can lose its groove.** Open two tabs, tap in a groove in the first, and close it. Choose 7/8 in the second, and close that. The page now opens with Blue Plate Rock, and Recent is empty. Should a groove of your own go to Recent when another tab's change takes its place?
- **One stray tap on the groove takes off all its seasoning, and only Undo brings it back.** The page says so, but tapping the stroke out again doesn't restore it, and after a reload it's gone for good. Should it go to Recent, as it does on Clear?
- **Steady spatula leaves a pinned scrape between the eighth notes,** and says so. README.md already asks about this.
- **On a touch screen under 351 wide, the page scrolls sideways,** since Help overhangs. It fits at 360 and 390.

## 2027-01-08, a second look, at 37ded7b

One more bug: at some common widths, Pin all and Unpin all can't be pressed. The code hasn't changed, so the two above still stand.

### What was tried

This went where the first review didn't. It was all in Chromium, with touch emulated, and nobody listened to the sound.

- Whether a pointer can reach each control, at 31 widths from 360 to 1,920, by mouse and finger, with the refit served and refused. Also larger browser fonts and dark mode.
- The times at which sounds are played: in a hidden tab, after leaving and coming Back, after the audio is suspended, after 20 quick presses of P, and on a slowed processor. Three minutes of the fullest groove at 180 showed no leak to speak of.
- An order and a Recent that were stored by the version before seasoning (1830a9e), a tab of that version left open, and a restart of the browser.
- The keys, with the focus on the list, the tempo, the switch, Help or nothing. Double clicks on Clear, Undo and a dropped hit.
- The open ticket, compared with both grids after each of 250 random edits, sorts, changes of meter and acts of seasoning.
- The groove list while another tab reorders Recent, and links with escaped tildes, extra parameters or a stray last character.

### Bugs

**3. At some widths, Pin all and Unpin all ignore the mouse and the finger.**

- Input: open the page on a touch screen of 1080 by 810 or 667 by 375, as on a tablet or a phone held sideways. Or use a mouse, in a window 683 or 1093 wide. With Blue Plate Rock on the grid, press Pin all, and then Unpin all.
- Right answer: all 14 hits are pinned, and then none, as at 390 and 1280. README.md names both buttons among the ways to change the groove.
- What it did: nothing, with no message. The groove kept its 2 pins, though both buttons are in plain sight and enabled. Enter on Pin all still works, and so does a tap on Unpin all while the refit is refused.
- Where: widths of 641 to 702 and 1,061 to 1,109 with a mouse, and 641 to 687 and 1,061 to 1,094 by touch. The edges may differ with other fonts. With the browser's font size at 20 it also happens at 768, 820 and 1280, and at 24 it happened at every width tried from 700 to 1,920.

### For the owner to decide

Each of these was seen, and no rule forbids it.

- **P, 1, 2 and 3 do nothing straight after a pick from the groove list,** until the focus leaves it. Undo's key works there. Help lists them with no exception, and picking a groove and then playing it is the usual way to start. Should they work there too?
- **On a slow device, a change while it plays can break the beat.** With the processor slowed four times, and Lunch Rush at 100, most changes of meter or groove held up the next step by 0.1 to 0.2 seconds. At full speed none did.
- **A tab that's left open across an update stops storing, and doesn't say so.** Once the new version has been opened in another tab, Clear in the old one shows its groove under Recent, but the groove isn't stored, and other tabs never get it. That does keep the old tab from wiping out seasoning. Should it ask to be reloaded?
