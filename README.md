# Footsteps on the Stairs

You're an old dog behind a closed door. Learn a household's footsteps, know them again in other
shoes, and thump your tail only for family. The page makes all of its own sound, sample by sample.

It's written in Stet, whose pages are experimental. It has been tried only in Chromium.

    stet run --watch    # serves it at http://127.0.0.1:8080, and needs Node 22.15 or later
    stet test           # runs the tests, some of them in Chromium
    stet prove          # proves the claims

## How to play

1. **Meet the family.** Listen to each of the four climb the stairs. Put them in other shoes, on
   other floors or with a bag, and the noise changes while the rhythm stays put.
2. **Keep watch for five evenings,** in any order. Each has twelve walks in the dark. Name the walker
   (keys 1 to 4) or bark (B). R plays the walk again, and N goes on. After a mistake, you can hear
   the two walks in the same shoes. The week adds borrowed shoes, floors, bags and ever closer
   strangers.
3. **See what you learned.** On some walks the shoes suggest one answer and the rhythm another. Follow
   the rhythm on two thirds of those, and you learned the rhythm. Follow the shoes on more than half,
   and you learned the shoes. Barking at family in unfamiliar shoes counts as following the shoes.

"Show the sound" draws each walk in the dark, for playing by eye. The game is saved in the browser
after every answer. Trying an evening again replaces its result, and meeting a new family starts over.

## The rules

A walk's timing signature is four times. The family's are dealt at random.

| Trait | What it is | Range | Minimum difference |
|-|-|-|-|
| Pace | the average time from one heel to the next | 500 to 830 ms | 110 ms |
| Unevenness | how late the right foot is | 0 to 120 ms | 40 ms |
| Heel to toe | the time from a heel to its toe | 45 to 165 ms | 40 ms |
| Scuff | how long the sole drags before it lands | 0 to 195 ms | 65 ms |

**Shoes, floors and bags never change a timing signature.** It's proved that the list of heels, toes
and scuffs to play depends on the signature alone, that any three steps carry the whole signature,
and that one step's toe is down before the next step's scuff. It's also proved that, in any setting,
each of them is added to the track once, at its time, and a scuff for its whole length. That they
can be heard there is only tested. The tests find each heel and toe in the samples within 2 ms of its
time, and each scuff within 10 ms, for four walks in all 54 settings and for generated walks.

**Every stranger differs from every family member by the minimum in at least one trait.** This is
proved of every evening that can be drawn or loaded. So is it that any two members differ by the
minimum in all four traits.

**The strangers come closer as the week goes on.** It's proved that each differs from the nearest
member by the minimum in three traits on Monday and Tuesday, two on Wednesday, and one after that.

**Every evening has twelve walks, and exactly four are strangers.** This is proved too, and so
is it that their order comes straight from a shuffle. That it's unpredictable is only tested: over
9,900 draws of each evening, all 495 placings come up about equally often.
You're told that there are four, so counting can still give away an evening's last few.

These are also proved:
- Each walk takes one answer, in its turn, and answering never changes the walks.
- The dog's reaction is a tail thump exactly when a family member was named correctly.
- Given any walks with misleading shoes, all right answers get the verdict "rhythm", and answers that
  all follow the shoes get "shoes". Neither verdict is given unless that clue was followed more often
  than the other. Working out which answer the shoes suggest is only tested.
- The page moves to a new family only after a yes.

The rest is only tested: the other scores, each evening's mix of shoes, the words, the drawings, that
the page plays the walk that it then reveals, and reloads, double clicks and two tabs at once.

Nobody has listened to it yet. The sounds were checked by measuring and drawing their samples, and
the minimum differences are a judgment that hasn't been tried on players.

## The code

All of it is in site/src.

| Where | What |
|-|-|
| gait, setting, household, stranger, visit, evening, block, report, game | The rules, with their claims |
| session, stage, keys | The page's state: the saved game, what's on the stairs, and the keyboard |
| sound/ | The synthesizer, and the one file that uses Web Audio |
| picture/ | The house, the dog, the walkers and the rhythm drawings, in SVG |
| app, panels/, words | The screens and what they say |

It uses Stet's look, icons, tabs, dialog, shortcuts and data_table. No part that fits was left out.
