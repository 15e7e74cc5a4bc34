# Footsteps on the Stairs

You're an old dog behind a closed door. Learn a household's footsteps, know them again in other
shoes, and thump your tail only for family. The page makes all of its own sound, sample by sample.

It's written in Stet, whose pages are experimental. It has been tried only in Chromium.

    stet run --watch    # serves it at http://127.0.0.1:8080, and needs Node 22.15 or later
    stet test           # runs the tests, some of them in Chromium
    stet test --scripts # also tries the built page, with `chromium` on PATH or CHROME_PATH set
    stet prove          # proves the claims

The built page can be served from any folder, such as /dog/, and a link that's copied there leads back
there. A browser keeps one game for each site, so copies in two folders of a site share it.

## How to play

1. **Meet the family.** Listen to each of the four climb the stairs. Put them in other shoes, on
   other floors or with a bag, and the noise changes while the rhythm stays put.
2. **Keep watch for five evenings,** in any order. Each has twelve walks in the dark. Name the walker
   (keys 1 to 4) or bark (B). R plays the walk again, and N goes on. After a mistake, you can hear
   the two walks in the same shoes. The week adds borrowed shoes, floors, bags and ever closer
   strangers.
3. **See what you learned.** On some walks the shoes suggest one answer and the rhythm another. Follow
   the rhythm on two thirds of those, and you learned the rhythm. Follow the shoes on more than half,
   and you learned the shoes. Barking at family in unfamiliar shoes counts as following the shoes.
   Each evening gets a verdict, though Monday's rests on just seven such walks. One evening's verdict
   can be luck, and the week's is surer. Under the verdict is how many strangers got past you, and in
   which traits they differed from the member you named. A button opens the lesson for the commonest.
4. **Practice a trait.** Each of a lesson's ten rounds plays a member and a stranger in the dark, who
   differ only in that trait. Say which was the member (keys 1 and 2). R plays both again, and N goes
   on. Two right answers in a row at one level move it up, from Easy to Medium to Hard, and a wrong
   one moves it down. The score is the number of right answers on Hard, and three of the possible six
   is a pass.

"Show the sound" draws each walk in the dark, for playing by eye. The game is saved in the browser
after every answer, though a browser that's killed can lose the last minute.

"Try it again" deals new walks and risks nothing. Week goes on showing and counting the old result,
and none of the new answers, until the twelfth replaces it, for better or worse. If you leave or reload
before then, you come back to the try as to any unfinished evening, and "Give up this try" there drops
it and shows the old result. Meeting a new family forgets everything, after a yes.

A lesson is saved only by its tenth answer, as that trait's latest score, and as its best if it's
higher. Leaving or reloading before then drops it. Playing in another tab doesn't, unless that tab
moves house.

On a phone, the page scrolls so that what a press brings up is in view, below the stairs:
- A button or a tab opens its screen with the heading in view. "See what you learned", "See the whole
  week" and "See your score" show the verdict or the score too.
- An answer shows the line that says who it was, and its explanation. The button that goes on may then
  need a scroll.
- With "Show the sound" on, each walk in the dark begins with its whole drawing in view, even a replay or
  a lesson's second walk. The answers are too, at 390 by 664 and 320 by 640. In a window that has no room
  for both, as on a phone that's held sideways, the drawing comes first.
- A walk that's played from Family, an outcome or the logbook leaves the page still, so that the next can
  be played at once. It shows on the stairs, and its drawing may need a scroll. If there turns out to be
  no sound, the page scrolls once, to say so.

If the saved game can't be read, the page starts a new one and says so, until you dismiss the message
or the new game is first saved. The old text is then kept under "footsteps.unread". A tab that was
already open keeps its own game, and so says nothing. A link saves its family at once, so then the
message stays until it's dismissed.

Games that earlier versions saved still load, and their evenings keep the walks and the mix of shoes
that they had. A try that has no answers yet is dealt afresh whenever it's begun.

## Sharing a family

"Copy a link to this family", on Family, copies the page's address with the family after a `#`, in at
most 100 more characters. If the browser won't copy, the link is shown. Open it, or paste it into a tab
that has the page open, and the part after the `#` leaves the address bar at once.

| If the browser has | The link |
|-|-|
| No saved game | starts one with that family, on Family with nobody met, and saves it |
| A game with another family, or with the same names and other walks | asks first, as "Meet a new family" does. A yes forgets that game and starts the new one, and a no changes nothing |
| A game with that very family | opens Family and says so. The game is kept, so a class can come back by the same link |

If the part after the `#` is cut short or can't be understood, the page says "That link couldn't be
read.", and is otherwise as it would have been.

In a browser that has no saved game, or one that can't be read, the button also saves the family on the
screen, whether the link is copied or only shown. From then on it's a saved game like any other. If the
browser won't save, the link is still given. A tab that has missed another tab's game first shows that
game, and the link is to its family.

## The rules

A walk's timing signature is four lengths of time, called its traits. The family's are dealt at random.

| Trait | What it is | Range | Minimum difference |
|-|-|-|-|
| Pace | the average time from one heel to the next | 500 to 830 ms | 110 ms |
| Unevenness | how late the right foot is | 0 to 120 ms | 40 ms |
| Heel to toe | the time from a heel to its toe | 45 to 165 ms | 40 ms |
| Scuff | how long the sole drags before it lands | 0 to 195 ms | 65 ms |

Each rule below says how much of it is proved. These limits apply to all of them:
- The proofs cover how walks are dealt, timed and scored, and what may be saved. It's only tested that
  a press gives the answer on its button, that the page plays the walk that it then reveals, that it
  shows the right words and figures, and that nothing crashes.
- It's only tested that a saved game comes back the same after a reload.
- The rules about saves compare with the game that the tab has. So every save first checks that no other
  tab has changed it. If one has, the press does nothing, and the tab shows the newer game. A lesson's
  tenth answer then adds its score to that game, if it has the same family.
- A tab that's still running an earlier version of the page isn't held to these rules. It can drop
  results and lesson scores when it next saves.

**Shoes, floors and bags never change a timing signature.**
- Proved: the times of the heels, toes and scuffs depend on the signature alone. Any three steps in a
  row carry all of it, and one step's toe is down before the next step's scuff.
- Proved: with any shoes, floor and bag, each heel, toe and scuff is added to the sound once, at its
  time, and a scuff lasts its whole length. The sound that's played is made from that walker's own
  signature, and a member's signature never changes during a game.
- Only tested: that they can be heard at those times, since the proofs say nothing of a noise's shape or
  loudness, the echo or the bag. The tests find each heel and toe in the sound within 2 ms, and each
  scuff within 10 ms. They try every time that a member can have, with all 54 mixes of shoes, floor and
  bag, and random walks too. A rare random walk measures 3 ms early, where groceries crackle just before
  a step that's on time.
- Only tested: Web Audio. site/test/speaker.mjs records the built page's output in Chromium. It checks
  one walk's timing and loudness, and that a walk stops, gives way to the next, and is heard after the
  browser has suspended the sound.

**Every stranger differs from every family member by the minimum in at least one trait.**
- Proved of every evening that's dealt, and checked whenever a saved one is loaded. The same goes for
  the rule that any two members differ by the minimum in all four traits.
- Proved, of newly dealt evenings: a stranger differs by the minimum from every member in at least three
  traits on Monday and Tuesday, two on Wednesday and one after that, and from some member in exactly
  that many. A saved evening isn't held to this, so that older saves still load.
- Proved: the trait that's picked to explain a stranger, as in "most like Ada, but quicker", really
  differs from that member's by the minimum, and in that direction.
- Only tested: that on Thursday and Friday the other three traits are exactly a member's, and that
  Friday's one difference can be slighter than Thursday's.

**Every try at an evening has twelve walks, and exactly four are strangers, in an unpredictable order.**
- Proved: both counts, which are also checked whenever a saved evening is loaded, and that a new
  evening's order comes straight from a shuffle.
- Only tested: that the order is unpredictable. In 9,900 deals of each evening, all 495 ways to place
  the strangers come up about equally often, and starting again gives a new order.
- Only tested: that each floor, bag and place in the order is as likely for a stranger as for each
  member.
- Counting can give a stranger away, since you're told that there are four, and the mix of shoes is
  fixed.

**Neither kind of shoes settles whether it's a stranger.** On every newly dealt evening, both family and
strangers come in unfamiliar shoes, and both come in shoes like the family's.

| Evening | Family in their own shoes | Family in one another's | Family in unfamiliar shoes | Strangers in shoes like the family's | Strangers in unfamiliar shoes |
|-|-|-|-|-|-|
| Monday | 4 | 3 | 1 | 3 | 1 |
| Tuesday to Thursday | 2 | 4 | 2 | 3 | 1 |
| Friday | 0 | 6 | 2 | 3 | 1 |

- Proved, of newly dealt evenings: that rule, and every count in the table.

**A newly dealt stranger never wears the shoes of any member they walk most like, ties included,** since
naming that member wouldn't show which clue was followed. Nor do they wear the shoes of a member with
whom they share two or more times exactly. A walk that's like all four comes only in unfamiliar shoes.
- Proved, of newly dealt evenings and of lessons: both rules. The nearest members are found by adding up
  the four differences exactly, each as a share of its minimum. It also holds for the one member that the
  page names as most like them. A saved evening keeps the shoes that it had.
- Proved: the page names the right member when the stranger's walk is that member's with one trait
  changed. For other strangers, as on Monday to Wednesday, its pick is only tested.
- Only tested: that the deal always ends, since a walk that needs a disguise and can't have one is drawn
  again. The test tries every way that a family can walk.

**A finished result is lost only by finishing that evening again, or by saying yes to a new family.**
No other press loses it, in any tab. A damaged save or a killed browser still can, as "How to play" says.
- Proved: unless you've said yes, every save keeps every result, except when the twelfth answer of a new
  try replaces that evening's. An unfinished try is never a result, and giving up drops only that try.
- Only tested: what Week and the evenings then show, and when "Give up this try" is offered.

**What slipped past is counted from finished results.** Each stranger who was taken for family counts
once for every trait in which they differ by the minimum from the member who was named.
- Proved: the number of such strangers and the four counts. The trait that's picked for practice has
  the highest count, and a tie goes to the first in the table of traits. If anyone got past, that count
  isn't 0.
- Only tested: that the page counts just the finished results, shows those figures, and opens that
  trait's lesson.

**In a lesson, only its trait tells a round's two walks apart.** Until the answer, nothing else that's
heard or shown gives away which is the member. The stranger is higher or lower by exactly the level's
gap, and like any stranger differs from every member by the minimum in at least one trait. Both walks
have the same shoes, floor and bag, and the shoes are never the member's own.

| Gap in ms | Easy | Medium | Hard |
|-|-|-|-|
| Pace | 220 | 165 | 110 |
| Unevenness | 80 | 60 | 40 |
| Heel to toe | 80 | 60 | 40 |
| Scuff | 130 | 98 | 65 |

- Proved, of every round of every lesson: the gap, that the other three traits are exactly the
  member's, the difference from every member, and the shoes, floor and bag. One of the two walks is the
  member's and the other is the stranger's. Each gap fits the trait's range, above the member or below.
- Proved: the levels follow the answers as "How to play" says, the score counts the right answers on
  Hard, at most six rounds are on Hard, and three is a pass. The dog's reaction is a tail thump just
  when the member's walk was chosen.
- Only tested: that nothing else gives the member away. The member, the order, the shoes, floor and bag,
  and whether the stranger is higher or lower are dealt evenly and afresh, and the page reads the same
  whichever walk is the member's.
- Only tested: that with no bag, a change to one trait leaves every heel as loud as it was, within
  1 dB. A bag's noises keep their own time, so they fall on different steps of the two walks.

**Practice never changes an evening's walks, answers or result, and an evening never changes a lesson's
scores.**
- Proved: recording a finished lesson sets that trait's latest score, raises its best if it's higher, and
  changes nothing else. An unfinished lesson isn't recorded, and nor is one about a family that you've
  left. Nothing else in a game changes a score.
- Proved: unless you've said yes to a new family, no save lowers a best score, or changes both a score
  and an evening.
- Only tested: that the tenth answer does the recording, and that a lesson's buttons and keys never
  answer an evening.

**A link gives exactly the family that it was copied from, in any browser:** the same names, and the
same four times for each member.
- Proved, of every family: the text after the `#` reads back as those names and times, and is under
  100 characters. Cut short anywhere, it reads as no family at all.
- Only tested: that the button copies that text after the page's address, that opening it saves that
  family, and the rest of "Sharing a family". The page tests use a stand-in for a clipboard that
  refuses. site/test/folder.mjs opens and copies a link with the built page in a folder.

**Whoever sends a link keeps the family that she sent, and copying never changes a game that's already
saved, in any tab.** The one exception is a browser that won't save.
- Proved: the button's save is held to the rules above, like any other, so it loses no result or best
  score, and changes no family but a first visit's.
- Only tested: that it saves just when the browser has no game that can be read, and that the link is to
  the saved family. The tests try tabs that have missed a save, and storage that's full or damaged.

**A link carries the family and nothing else of the sender's game.**
- Proved: a game with a new family starts with nobody met, no evenings and no scores.
- Only tested: that the link is the same before and after playing. It's written from the family alone.

These are also proved:
- An evening can begin just when all four of the family have been met.
- Each walk takes one answer, in its turn, and answering never changes the walks. Starting or
  answering one evening leaves the others as they were.
- The dog's reaction is a tail thump exactly when a family member was named correctly.
- The shoes count as misleading exactly when a member isn't in their own, or a stranger is in a
  member's. The verdict is "You learned the rhythm" exactly when there are such walks and at least two
  thirds of them were answered rightly. It's "You learned the shoes" exactly when more than half were
  answered by the shoes. It's only tested that the verdict is given the right evening's answers, or the
  whole week's.
- No save changes the family, or how they walk, unless you've said yes or it's a first visit. A browser
  whose saved game can't be read counts as a first visit too, so a link doesn't ask there. Recognizing a
  first visit is only tested, and so is withdrawing the question when another tab changes the game.

The rest is only tested: the other scores, the drawings, the dog's sounds, that each family is dealt
afresh, that the page names nobody in the dark, older and damaged saves, double clicks and two tabs at
once. So is it that every screen fits a width of 320 px, where the logbook is about 1,000 px high, and
all that "How to play" says is in view on a phone. The message about a damaged save is marked for screen readers to announce,
but hasn't been tried with one.

Nobody has listened to it yet. The sounds were checked by measuring and drawing their samples, and
the minimum differences and the lessons haven't been tried on players.

## The code

All of it is in site/src, but for the scripts in site/test.

| Where | What |
|-|-|
| gait, setting, household, stranger, visit, evening, block, report, slips, round, lesson, game, link | The rules, with their claims |
| session, moving, sharing, practice, stage, keys, scroll | The page's state: the saved game, the question before a move, links, the lesson, what's on the stairs, the keyboard, and what's in view |
| sound/ | The synthesizer, and the one file that uses Web Audio |
| picture/ | The house, the dog, the walkers and the rhythm drawings, in SVG |
| app, panels/, words | The screens and what they say |

It uses Stet's look, icons, tabs, dialog, toasts, shortcuts and data_table. No part that fits was left
out.
