# Eggs in Five-Four

This page is for drummers who find odd meters baffling. You bring a four-beat groove, and a diner cook refits it into five, seven or nine. He plays the old bar and the new in turn, on a spatula, an eggshell, a toaster and a bell, while lines show where each hit went. The page synthesizes all of its sound.

It's written in Stet, whose pages are experimental, and it has been tried only in Chromium. To run it, you need Stet and Node 22.15 or later.

    stet run --watch    # serves the page at http://127.0.0.1:8080

## A first bar

1. Open the page for the first time. It shows the groove Blue Plate Rock, with a refit in 5/4 below it.
2. Press 5/8. The new bar is headed "5/8 3+2 10 steps", and the card for Sunny side up says "8 kept, 2 squeezed, 4 dropped".
3. Press Play to hear the two bars in turn. The new one has lost the toaster pop from 3&.
4. Press Rescue, under the new bar, and then the slice of toast marked "from 3&". The page says "The toaster pop from 3& can go only on 4&."
5. Tap the yellow step. The pop is back, and the card says "Seasoned", which means that you've changed this bar by hand.

Press Copy link to share the result, or MIDI to go to download the new bar. To start from another groove, pick one from the list or tap in your own. Help lists the keys.

## The words

- A *step* is a sixteenth note, and a *hit* is a soft, mid or loud stroke in one of the four *voices*. Your *groove* is 16 steps of hits, and the *specials* are the grooves that come with the page.
- An odd *meter* is 5/4, 7/4, 9/4, 5/8, 7/8 or 9/8, with a *grouping* of its counts, such as 3+2.
- A *recipe* is one of the cook's three ways to refit a groove, and *seasoning* is your own changes to a new bar.
- An *order* is a groove with its seasoning, a meter and a recipe. The cook either *serves* a new bar for it, or refuses.
- A *survivor* is a hit of the groove that's in the new bar, and the other hits were *dropped*. You *pin* a hit that you can't do without. An *added* stroke is one that isn't from the groove.

## The rules

What's **in bold is proved** for every groove, meter and recipe, and the rest is only tested. [What's proved](#whats-proved) says where the proofs stop.

### Every new bar

These rules hold whether the bar was cooked, seasoned or opened from a link or from storage.

- **It has exactly the requested number of steps, and every pinned hit,** though a pinned hit may move.
- **Survivors keep their order, voices and accents. Hits on one step travel together, and two steps are never merged. All else is rests, and added strokes with no pin.**
- **Returning to 4/4 restores the original bar, after any series of meters and recipes, since 4/4 is never seasoned.**
- **Once the page has opened, only a tap on the groove, the groove list, Clear, Pin all, Unpin all, Undo and Redo can change the groove.**

### The cook's refit

- **Unless a bar is seasoned, it's the cook's refit of the very order that you gave. He never panics or hangs.**
- **He refuses exactly when more steps are pinned than the new bar has, and his refusal carries both numbers.**
- When hits compete for a place, the cook goes by their weights, and a hit's weight is its role times its accent. Point at a hit, or open the ticket, to see how it was weighed. While a refit is refused, those give the weights alone.
- Between placings that tie, the first step on which they differ is dropped if it can be, and otherwise takes the later place.
- A pin may push out any unpinned hit, even the downbeat, unless that's pinned too. **Pinning a survivor moves no hit in that bar, and never gets it refused,** though it may in another meter or recipe.
- **The cook adds only soft scrapes, and only in Sunny side up, for a groove that has scrapes. They go on just the free eighth notes of the time that a group has gained.**
- **In an odd meter, a step with no pins lands only where this table allows, and isn't dropped while the table gives it a free place.**

| Recipe | A step lands only | It survives if there's a free place |
|-|-|-|
| Sunny side up keeps the spacing, and adds or cuts time at the end of each group. | as far into its group as it was or, if that's cut off, on the group's last eighth note | there |
| Scrambled stretches or squeezes the strokes to fill each group. | within three steps of its even place | within two steps of its even place |
| Hard-boiled drops the light strokes, and moves the heavy ones to the counts. | if it's heavy, on a count that's within a count and a step of its even place | on a count within half a count of its even place, and it's heavy |

A place is free if taking it would keep the survivors in order. A step's even place is where it would fall if its group were stretched evenly. It's heavy if it weighs at least the average of the steps that have hits, or if it's on beat 1, 2, 3 or 4 and has a mid or loud toaster or shell.

Sunny side up and Scrambled lose nothing in 5/4, 7/4 and 9/4. Hard-boiled loses nothing of a groove whose steps are all beats with a mid or loud toaster or shell.

### Seasoning

**Only a bar that's served in an odd meter can be seasoned,** and the recipes don't bind you. Choose a tool under the bar, and tap the bar, or Tab into it and use the arrows and Enter. While you hold a hit, **just the steps where it may go are open,** in yellow, and Escape lets go of it. On a phone or a touch screen, you tap a close-up that scrolls sideways. Each of these five is an *act*:

- **Move takes a step's survivors to any step strictly between the survivors before and after it, or out to the bar's end where there's none.** A step with no survivors left is in nobody's way.
- **Drop takes out one unpinned hit, or an added stroke.**
- **Rescue brings back one dropped hit. It rejoins the survivors from its step or, if there are none, goes where you choose within the bounds of a move.**
- **Add puts a stroke where that voice is silent, or changes an added stroke's accent.** The same accent again takes it away. Added strokes, the cook's included, have a dashed ring and no line. **They stay on their step and are in nobody's way, and a hit that lands on one in its own voice replaces it for good.**
- **Steady spatula puts a scrape on the bar's first step, its third and so on.** Those are the eighth notes: the counts in 5/8, 7/8 and 9/8, and the counts and their &s in the others. **A scrape that's on one keeps its accent, and a silent one gets a soft added scrape, even if the groove has none. In between, added scrapes are taken away, and survivors' scrapes are dropped unless they're pinned.** The page says if a pinned one stays. **A press that would change nothing, such as a second one, is refused. The spatula is called steady already only if it is,** and otherwise the page names the pin.

**An act changes only what it names, in that one bar. Anything else is refused and changes nothing,** so there's nothing to undo. The page says why, and **a hit that it blames really is there and is the cause.**

- **Each meter and recipe keeps its own seasoning. A bar is seasoned until an act leaves every hit and added stroke where the cook has it, or "As the cook made it" takes its seasoning off.** Until then its card says "Seasoned". An added stroke that stands in for a dropped hit doesn't make it the cook's bar. Nor does a pin that leads him to make the very same one, so unpinning doesn't undo your work.
- **Changing the groove's strokes or accents takes the seasoning off all its bars. Pinning and unpinning move nothing in a seasoned bar, but one that lacks a newly pinned hit goes back to the cook's.**
- Undo and Redo take each act in turn with the groove's edits, and switch to the bar that the act changed.
- Seasoning is part of its groove, in links, in the remembered order and in Recent.

### What's seen and heard

- **The new bar's picture lists each of its hits once, as a survivor or as added.**
- **Each hit of the groove has one line, which ends where the new bar has that hit, unless it was dropped. While the refit is refused, each hit is still listed for the caption and the ticket, with no fate or landing.**
- The recipes needn't differ. **A card says "Same as" just when an earlier card's bar has the same strokes and accents on the same steps, and it names the first such card. None does in 4/4, or while the refit is refused.**
- **A bar is played step by step, from first to last, with each step's own strokes and accents. The next bar is the one that you asked for, or the old one while a refit is refused. A bar that's changed while it plays runs to its new end, or ends at once if that has passed.**

### Links and the last order

- The order and the tempo are kept in the address, so you can bookmark it. With no order in its address, the page opens with the last order and tempo that this browser saw.
- With several tabs, the latest change is the one remembered, and no tab changes another's order. Opening a link is a change, and a reload isn't.
- A link's order wins over the remembered one, and so does a tempo from 50 to 180 in any address. A link with any other tempo opens at 100.
- A link that can't be read, as when its seasoning breaks a rule, gives a warning and brings back the remembered order if there is one.
- If the browser won't store anything, or what's stored can't be read, the page works without it and says nothing.

### Recent

Recent, in the groove list, keeps grooves of your own that would otherwise be lost. A groove is your own if it's seasoned, which its label says, or if it isn't empty and isn't exactly one of the specials, pins included.

- **A groove of your own goes first in Recent, with its accents, pins and seasoning, when Clear or a pick replaces it with a different one.** The page says so if it was seasoned.
- **So does the groove as it was, when a tap or Pin all takes the seasoning off any bar, showing or not.** The page says so, and how many bars lost theirs. Other edits and replacements send nothing to Recent, and nor do Undo, Redo and "As the cook made it".
- A link replaces the remembered groove in the same way, and also the one that its tab was showing, which goes first.
- **Recent holds five grooves at most, newest first, and never the same groove or letter twice. With other seasoning, a groove isn't the same. Each keeps its letter while it's there.**
- **A groove leaves only to make room for a sixth. The oldest goes, or the next oldest if the oldest is being picked, and the others keep their order.**
- **A groove that's already there moves to the top, except that a pick leaves it in its place,** so the arrows can walk the list.
- Picking a groove leaves the meter and the recipe alone, and Undo takes the pick back.
- A groove that can't be stored stays in its tab's Recent until the page is closed or loaded again, and is stored with the next replacement that finds room.
- What other tabs add comes in at the top. **It's left out, or pushes a groove out, only if Recent ends up full, and it never pushes out the one that's being picked.** If two tabs have given one letter to different grooves, each keeps its own, and shows the other's under a free letter.

## Known limits

- With two tabs, a closed tab's groove is lost once the other makes a change.
- P, 1, 2 and 3 do nothing while the groove list has the focus.
- The page scrolls sideways on a touch screen under 351 wide, and at some widths with a browser font of 20 or 24.
- On a slow device, a change while it plays can hold up the beat.
- A tab that's left open across an update can stop storing, and doesn't say so.

## What's proved

The rules in bold are proved of the functions that work them out, and `stet prove` checks that. Apart from the cook's refit, the proofs are about calls that finish. Those about the page's state rely on Stet's experimental model of a page. They stop at these places:

- They give the lists of hits, lines, open steps and steps to play. Drawing those, playing them and handing the same bar to the picture, the player and the download are only tested.
- They cover acts and edits once they're asked for. What a tap or a button asks for, the refusals that a tool makes by itself, the words of every refusal and notice, and Undo are only tested.
- They cover what Recent does with a report, and that Clear, a pick and an edit that takes seasoning off each make one first. Marking a report as a pick, passing it on, storage, and the order in which two tabs' grooves are listed or make room are only tested.
- They take as given each signature's steps, the beats that each group serves, and the weights of roles and accents. Tests compare those with tables written by hand.

A link's order, seasoning and tempo, whatever is read from storage, and that a grouping adds up are checked at run time. The check of seasoning is proved to pass just the bars that keep the rules.

## What's only tested

`stet test --scripts` runs the tests, which need Chromium and Python. They try the rules that aren't in bold, and these things too:

- They try which hits win a place, where pinned ones land, and which are called kept, stretched or squeezed, on generated grooves in all 20 odd meters.
- They compare the cook's search, random seasoning and random sessions in several tabs with plain models. A page that Back wakes without loading it is only imitated.
- In every meter, they compare the new bar with its lines, its card, its sound and its MIDI file.
- They check that the fullest groove, seasoned in all 60 bars, has a link of under 7,000 bytes.
- They check that a mouse and a finger can reach each control, at widths from 360 to 1,920 and with a browser font of 16, 20 or 24.
- They check the sounds' timing, loudness and rough pitch, and that no groove clips at a steady tempo. No test can say that they sound like a kitchen.

## The code

The code is in site/src. rules/ has the rules and their claims, sound/ has the synthesizer and MIDI, state/ has what the page knows and keeps, and views/ draws it. Begin at the top of rules/platter.stet, which tells how a groove becomes a new bar. The page tests share the helpers in driving.tests and reading.tests.

The page uses Stet's look, icons, tabs, dialog, toasts, shortcuts, list keys, undo and data table. It leaves out tooltips, because one would cover the neighboring steps, so a hit's story goes in a caption. The step grid has to line up with the lines below it, so it isn't a data table. extra/sortable would push rows along, which doesn't suit moving a hit, and the groupings are too few to need it. The close-up isn't extra/zoomable, which would enlarge the lanes' height as much as the steps' width.
