# Eggs in Five-Four

A diner cook refits your four-beat groove into five, seven or nine. He plays the old bar and the new in turn, on a spatula, an eggshell, a toaster and a bell, while lines show where each hit went. The page synthesizes all of its sound.

It's written in Stet, whose pages are experimental. It has been tried only in Chromium.

    stet run --watch    # serves it at http://127.0.0.1:8080, and needs Node 22.15 or later
    stet test           # a few of the tests need Chromium, and --scripts needs Python too
    stet prove

## Using it

1. Pick a groove from the list, or tap in your own. Pin the hits that you can't do without.
2. Choose 5/4, 7/4, 9/4, 5/8, 7/8 or 9/8, and a grouping such as 3+2.
3. Press Play, and try the three recipes:
   - **Sunny side up** keeps the strokes' spacing, and adds or cuts time at the end of each group. If the groove has scrapes, soft ones keep time through what's added.
   - **Scrambled** stretches or squeezes the strokes to fill each group.
   - **Hard-boiled** drops the light strokes, and moves the heavy ones to the counts.
4. If the new bar is only nearly right, season it by hand.

A hit's weight is its role times its accent. Point at a hit, or open the ticket, to see how it was weighed. While a refit is refused, they give the weights alone, which help in choosing what to unpin. The order and the tempo are kept in the address, so bookmark it or copy the link. A link whose tempo isn't from 50 to 180 opens at 100. The new bar can be downloaded as MIDI, and Help lists the keys.

A step is a sixteenth note, and hits on the same step travel together. A pin means that a hit survives, though it may move. It may push out any unpinned hit, even the downbeat, and pinning the downbeat saves it.

The recipes needn't differ. In an odd meter, a card whose new bar has the same strokes and accents on the same steps as an earlier card's says "Same as" and the name of the first such card. No card says so in 4/4, or while the refit is refused.

## Seasoning the new bar

In an odd meter whose refit is served, the new bar can be changed by hand. The recipes' rules bind only the cook. Choose a tool under the bar, and tap the bar, or Tab into it and use the arrows and Enter. While a hit is held, the steps where it may go are yellow, and Escape lets go of it. On a phone or a touch screen, the taps go on a close-up that scrolls sideways.

- **Move** takes a step's surviving hits, together, to any step strictly between the survivors before and after it, or out to the bar's end where there's none.
- **Drop** takes out one unpinned hit. A step with no hits left is no longer a survivor.
- **Rescue** brings back one dropped hit. It rejoins the survivors from its step. If there are none, you choose its place, within the same bounds as a move.
- **Add soft, mid and loud** add a stroke where that voice is silent, or change an added stroke's accent. The same accent again takes it away, and so does Drop. The cook's scrapes are added strokes too. They have a dashed ring and no line or pin, stay on their step, and are in nobody's way. A hit that lands on one in its own voice replaces it for good.
- **Steady spatula** makes the spatula play every eighth note of this bar and nothing in between, in one act. The eighth notes are the counts and their &s in 5/4, 7/4 and 9/4, and the counts in 5/8, 7/8 and 9/8. A scrape that's on one stays, with its accent, and a silent one gets a soft added scrape, even if the groove has no scrapes. Between them, added scrapes are taken away, and survivors' scrapes are dropped and can be rescued. A pinned one stays where it is, the rest of the bar is steadied, and the page says so. If the spatula is steady already, or only a pin keeps it from being, the page says which, and there's nothing to undo.
- **As the cook made it** takes all the seasoning off this bar.

Anything else is refused, changes nothing, and says why.

- Each meter, grouping and recipe keeps its own seasoning. Its card says "Seasoned" until "As the cook made it" or an act of yours leaves every hit and added stroke where the cook has it. An added stroke that stands in for a dropped hit sounds the same, but isn't the cook's bar.
- If a pin leads the cook to make the very bar that you had made by hand, its card goes on saying "Seasoned", so that unpinning doesn't undo your work.
- Changing the groove's strokes or accents takes the seasoning off all its bars. Pinning and unpinning move nothing in a seasoned bar, but one that lacks a newly pinned hit goes back to the cook's. Whenever a tap or Pin all takes the seasoning off any bar, showing or not, the groove as it was goes first in Recent, with all its seasoning. The page says so, and how many bars lost theirs. Other edits send nothing to Recent, and nor do Undo, Redo and "As the cook made it".
- Undo and Redo take each act of seasoning in turn with the groove's edits, and switch to the bar that the act changed.
- All of a groove's seasoning is part of that groove, in links, the remembered order and Recent. So Clear and a pick send it to Recent with its groove, and say so. A link whose seasoning breaks a rule can't be read.

## What the browser keeps

- **The last order and tempo** come back when the page is opened with no order in its address. With several tabs, the latest change is the one remembered, and no tab changes another's order. Opening a link is a change, and a reload isn't.
- **A link's order wins** over the remembered one, and so does a valid tempo in any address. A link that can't be read gives a warning, and brings back the remembered order if there is one.
- **Recent,** in the groove list, gets a groove of your own when Clear, a pick or a link replaces it with a different one, or an edit takes seasoning off it. A groove is your own if it's seasoned, which its label says, or if it isn't empty and isn't exactly one of the specials, pins included. A link replaces the remembered groove, and also the one that its tab was showing, which goes first.
- Recent holds five at most, newest first, each once. A sixth pushes out the oldest, or the next oldest if the oldest is being picked. If a pick replaces a groove that's already there, it stays in its place, so the arrows can walk the list. Clear, a link and an edit that takes seasoning off move it to the top. Each has a letter, which it keeps while it's there. Picking one leaves the meter and the recipe alone, and Undo takes the pick back.
- If the browser won't store anything, or what's stored can't be read, the page works without it, and says nothing.
- A groove that can't be stored stays in its tab's Recent until the page is closed or loaded again, and is stored with the next replacement that finds room. Meanwhile, what other tabs add comes in at the top. If two tabs have given one letter to different grooves, each keeps its own, and shows the other's under a free letter.

## Known limits

- With two tabs, a closed tab's groove is lost once the other makes a change.
- P, 1, 2 and 3 do nothing while the groove list has the focus.
- The page scrolls sideways on a touch screen under 351 wide, and at some widths with a browser font of 20 or 24.
- On a slow device, a change while it plays can hold up the beat.
- A tab that's left open across an update can stop storing, and doesn't say so.

## What's proved

These hold for every groove, meter and recipe. The files that are named are in site/src.

**The cook's refit** (rules/refit.stet and rules/platter.stet)

- **A refitted bar has exactly the requested number of steps.**
- **Pinned hits always survive, or the refit is refused.** It's refused exactly when more steps are pinned than the new bar has, and the refusal carries those two numbers.
- **Pinning a hit that survives in a bar changes no hit's landing in that bar,** and never gets it refused. With another meter, grouping or recipe, the same pin may move hits or get the refit refused.
- **A refit never panics or hangs.** Unless that bar is seasoned, what's served is the refit of the very groove, meter and recipe that were ordered.
- **Surviving hits keep their order.** Two steps are never merged, and each hit keeps its voice and accent. The new bar has nothing else but rests and soft scrapes.
- **Scrapes are added only in Sunny side up, for a groove that has scrapes,** on just the free eighth notes of the time that a group has gained.
- **In an odd meter, a step with no pins lands only where its recipe allows, and isn't dropped while the recipe has room for it.** A place is free if taking it would keep the survivors in order. A step's even place is where it would fall if its group were stretched evenly. It's heavy if it weighs at least the average of the steps that have hits, or if it's on beat 1, 2, 3 or 4 and has a mid or loud toaster or shell.

| Recipe | It lands only | It survives if there's a free place |
|-|-|-|
| Sunny side up | as far into its group as it was or, if that's cut off, on the group's last eighth note | there |
| Scrambled | within three steps of its even place | within two steps of its even place |
| Hard-boiled | if it's heavy, on a count that's within a count and a step of its even place | on a count within half a count of its even place, and it's heavy |

**Seasoning** (rules/plating.stet, rules/seasoning.stet, rules/platter.stet and rules/proofs/steadying.stet)

- **Every bar that's served has exactly the requested steps and every pinned hit, and its survivors keep their order,** with no two steps merged and none split. That's so whether it was cooked, seasoned or opened. Each survivor keeps its voice and accent, and all else in the bar is an added stroke with no pin. 4/4 is never seasoned.
- **An act is allowed just when the rules above allow it.** If it's refused because of a hit, that hit is where it's said to be, and really is the cause. The steps that are listed as open to a held hit are just those between its neighbors.
- **An act changes nothing but what it names, in that one bar,** apart from an added stroke that a hit lands on. It never changes the groove, and it leaves the bar marked as seasoned just when it isn't the cook's. A refused act changes nothing.
- **Steady spatula leaves a scrape on the bar's first step, its third and so on, and none between but pinned ones.** That those steps are the eighth notes of each meter is only tested. Scrapes that stay keep their accents, new ones are soft, and the other voices are as they were.
- **A second press of Steady spatula gives the same bar as the first.** A press is refused just when it would change nothing or there's no odd bar, and it's called "steady already" only if the spatula plays just those steps.
- **When the groove is edited, a bar keeps its seasoning just when only pins changed and it has every pinned hit.** Nothing in it moves.

These are proved of the acts and edits themselves. The controls are only tested: what a tap or a button asks for, the refusals that a tool makes before it asks, such as "has nowhere to go", the words of every refusal and notice, and Undo.

**The trip home** (rules/order.stet, state/counter.stet and app.stet)

- **Returning to 4/4 restores the original bar,** after any series of bar lengths, groupings and recipes, however its bars are seasoned. This is proved of the function that the page's controls call.
- **Playing, choosing and seasoning leave the groove alone.** Once the page has opened, only a tap on the groove's grid, the groove list, Clear, Pin all, Unpin all, Undo and Redo can change it. That each of those makes the right change is only tested.

**Recent** (rules/recent.stet and state/diner.stet)

- **When Recent is told that a groove of your own was replaced by a different one, it puts the old one first,** with every accent and pin, and its seasoning, unless it was a pick and the old one is there already. The others keep their order and their letters. If there's no room the oldest goes, or the next oldest if the oldest is being picked. Any other replacement leaves Recent alone.
- **A replacement takes a groove out of Recent only to make room for a sixth, and never the one that's being picked.** No pick changes the order of those that stay.
- **When a tab takes in what other tabs have stored, a groove leaves only if Recent ends up full, and never the one that's being picked.** Those that stay keep their letters, and what the others added is left out only if Recent is full.
- **Recent never has more than five grooves, or the same groove or letter twice.** With other seasoning, a groove isn't the same.
- **The function behind Clear and the groove list reports each replacement before it makes it, and so does the one behind taps and the pin buttons, whenever a bar would lose its seasoning.** That a link does too, that other edits don't, and that the list's report is marked as a pick are only tested. Undo and Redo report nothing.

Reading the stored Recent, passing each report on and storing the result are only tested. So are the order in which two tabs' grooves are listed, and which of them makes room.

**What's seen and heard** (rules/journey.stet, rules/offers.stet and sound/setlist.stet)

- **The hits that are listed for drawing the new bar are just those of the bar that's served,** once each, and each is listed as a survivor or as added. That the same bar is handed to the drawing, the player and the download is only tested.
- **Each hit of the groove has exactly one line listed.** It ends where the served bar has that hit, or else the hit was dropped. While the refit is refused, each hit is still listed for the caption and the ticket, with no fate and no landing.
- **A recipe is found to be the same as another just when an earlier one has the same strokes and accents on the same steps,** and the first such one is named. None is in 4/4, or while the refit is refused.
- **A bar's steps are picked for playing one by one, from its first to its last,** each with its own strokes and accents. The next bar is the one that was asked for, or the old one while a refit is refused. A bar that's changed while it's playing runs to its new end, or ends at once if that has passed.

Apart from the cook's refit, the proofs are about calls that finish. They all stop at the lists and the steps above: none covers the markup, the player's loop and clock, or the speaker. Those about the page's state rely on Stet's experimental model of a page.

## What's checked at run time

That a grouping adds up to its signature, that a link's order, seasoning and tempo are valid, and that so is what's read from the browser's storage. The check of seasoning is proved to pass just the bars that keep the rules.

## What's only tested

- The figures that the proofs take as given: each signature's steps, which beats each group serves, and the weights of roles and accents. Each is compared with a table written by hand.
- Which hits win when several want a place, which of its allowed places a hit takes, and where a pinned hit lands. These are tried on generated grooves in all 20 odd meters, as is that Sunny side up and Scrambled lose nothing in 5/4, 7/4 and 9/4, and that Hard-boiled loses nothing of a groove whose steps are all beats with a mid or loud toaster or shell. The search is compared with one that tries everything, ties included. Scores are whole numbers, and between placings that tie, the first step on which they differ is dropped if it can be, and otherwise takes the later place.
- Whether a survivor is called kept, stretched or squeezed.
- All that's drawn. Page tests read back the bars, lines, tallies, "Same as", Recent, refusal and ticket, and the caption after generated moves of the mouse, a finger and the focus. For one groove in each meter, and a seasoned one at each odd length, they compare the new bar with its lines, its recipe's card, its sound and its MIDI file.
- Seasoning on the page, by mouse, keys and finger, and the notices when it's lost. Random series of acts are compared with a plain model. Seasoning is read back from links and from storage, and the fullest groove, seasoned in all 60 bars, has a link of under 7,000 bytes.
- That a mouse and a finger can reach each control, served and refused, at widths from 360 to 1,920 and with a browser font of 16, 20 or 24 (site/test/reach.py).
- The MIDI file. A separate reader reads back generated bars in every signature, every length of silence and every tempo.
- Editing, undo and links, and that a reload keeps the order and the tempo straight after any generated series of changes.
- What the browser keeps: the last order and tempo, and storage that's full or damaged. Random sessions in three tabs are compared with a plain model, and others in two tabs fill and empty the storage as they go. A page that Back wakes without loading it is only imitated.
- When sounds are played, through a fake speaker, at every bar length. The samples are tested for attack, loudness and rough pitch, and the loudest mix that any groove could make at each steady tempo is tested not to clip. But no test can say that they sound like a kitchen.

## The code

| In site/src | |
|-|-|
| rules/ | The groove, the meters, the refit and the seasoning, with no vars or views. Begin with refit.stet, and then platter.stet |
| rules/proofs/ | The lemmas behind the claims in search.stet, the claim about pinning a survivor, those about the bar that Steady spatula leaves, and Recent's |
| sound/ | The synthesizer, the order of play, the speaker and MIDI |
| state/ | The order on the counter, the seasoning tools, the player, the address, the browser's memory and the keys |
| views/ | The board, the kitchen and the controls, each with its styles |

It uses Stet's look, icons, tabs, dialog, toasts, shortcuts, list keys, undo and data table. It leaves out tooltips, because one would cover the neighboring steps, so a hit's story goes in a caption. The step grid is a pad of buttons that has to line up with the lines below it, so it isn't a data table. The groupings are too few to need extra/sortable, and each has a button. Nor does it suit moving a hit, since it reorders a list and pushes rows along. The close-up is a row of buttons that scrolls, and not extra/zoomable, which would enlarge the lanes' height as much as the steps' width.
