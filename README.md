# Eggs in Five-Four

A diner cook refits your four-beat groove into five, seven or nine. He plays the old bar and the new in turn, on a spatula, an eggshell, a toaster and a bell, while lines show where each hit went. The page synthesizes all of its sound.

It's written in Stet, whose pages are experimental. It has been tried only in Chromium.

    stet run --watch    # serves it at http://127.0.0.1:8080, and needs Node 22.15 or later
    stet test           # a few of the tests need Chromium
    stet prove

## Using it

1. Pick a groove from the list, or tap in your own. Pin the hits that you can't do without.
2. Choose 5/4, 7/4, 9/4, 5/8, 7/8 or 9/8, and a grouping such as 3+2.
3. Press Play, and try the three recipes:
   - **Sunny side up** keeps the strokes' spacing, and adds or cuts time at the end of each group. If the groove has scrapes, soft ones keep time through what's added.
   - **Scrambled** stretches or squeezes the strokes to fill each group.
   - **Hard-boiled** drops the light strokes, and moves the heavy ones to the counts.

A hit's weight is its role times its accent. Point at a hit, or open the ticket, to see how it was weighed. The order is kept in the address, so bookmark it or copy the link. The new bar can be downloaded as MIDI, and Help lists the keys.

A step is a sixteenth note, and hits on the same step travel together. A pin means that a hit survives, though it may move.

## What's proved

These hold for every groove, meter and recipe. The claims are in `refit.stet` and `order.stet`, in site/src/rules.

- **A refitted bar has exactly the requested number of steps.**
- **Pinned hits always survive, or the refit is refused.** It's refused exactly when more steps are pinned than the new bar has.
- **Surviving hits keep their order.** Two steps are never merged, and each hit keeps its voice and accent. The new bar has nothing else but rests and soft scrapes.
- **Returning to 4/4 restores the original bar,** after any series of bar lengths and recipes.

It's also proved, in site/src/sound/setlist.stet, that each step picked for playing is a step of one of the two bars.

The proofs are about calls that finish. That a refit never panics or hangs is only tested.

## What's only tested

- The weights, which unpinned hits survive, and where each lands. The recipes only propose places, and a small proved function has the last word. Their search is compared with one that tries everything.
- How many counts and steps each signature stands for, and the figures in a refusal.
- All that's drawn. Page tests read back the bars, lines, tallies and ticket.
- Editing, undo, links and the MIDI file.
- Which sounds are played and when, through a fake speaker. The samples are tested for attack, loudness and rough pitch, but no test can say that they sound like a kitchen.

## The code

| In site/src | |
|-|-|
| rules/ | The groove, the meters and the refit, with no vars or views. Begin with refit.stet |
| sound/ | The synthesizer, the order of play, the speaker and MIDI |
| state/ | The order on the counter, the player, the address and the keys |
| views/ | The board, the kitchen and the controls, each with its styles |

It uses Stet's look, icons, tabs, dialog, toasts, shortcuts, list keys, undo and data table. It leaves out tooltips, because one would cover the neighboring steps, so a hit's story goes in a caption. The step grid is a pad of buttons that has to line up with the lines below it, so it isn't a data table. The groupings are too few to need extra/sortable, and each has a button.
