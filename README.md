# Footsteps on the Stairs

This is a web page that teaches you to know people by the rhythm of their footsteps. You're an old dog
behind a closed door. You learn how a household walks, know them again in other shoes, and thump your
tail only for family. The results then show whether you learned the walks or just the noise of the
shoes. The page is written in Stet, and makes all of its own sound, sample by sample.

## A first evening

Start the page with `stet run --watch`, which needs Node 22.15 or later. Turn your sound on, and open
this link in a browser that hasn't played before. Without the part from the `#` on, you'd get a family
whose walks are dealt at random.

    http://127.0.0.1:8080/#okafor-830080165195-610040085065-720000125130-500120045000

1. The page says "Meet the Okafors", and describes four walks:

       Nana Bea   slow, lopsided, long roll, long drag
       Ada        brisk, slight hitch, short roll, light scuff
       Otis       unhurried, even, clear roll, clear scuff
       Pip        quick, real limp, flat-footed, no scuff

2. Press Otis. He climbs the stairs, and the caption is "Boots on bare wood". Press "Carpet", and he
   climbs again as "Boots on carpet". Try other shoes or a bag too. The noise changes, and the rhythm
   doesn't.
3. Listen to the other three. Then press "On to Monday evening" and "Prick up your ears". Someone climbs
   in the dark, and the page asks "Walk 1 of 12: who is it?".
4. Name the walker (keys 1 to 4), or bark if it's a stranger (B). R plays the walk again. Your answer
   turns the light on, and N goes to the next walk. After a mistake, you can hear the two walks in the
   same shoes.
5. After the twelfth, press "See what you learned". With all twelve right, the page says "You learned
   the rhythm." and "No stranger got past you."

There are five evenings, and Week adds up their results. Practice has a lesson for each trait of a walk.
To play by eye, turn on "Show the sound", which draws each walk in the dark.

## What's proved and what's only tested

The proofs cover how walks are dealt, timed and scored, and what may be saved. Shoes, floors and bags
never change a walk's timing. Every evening has exactly four strangers, who each differ from every member
by a minimum amount. No save loses a result or a best score, unless you replace that result or say yes to
a new family. A link reads back as exactly its family.

The rest is only tested. That includes that a press gives the answer on its button, that the page plays
the walk that it then reveals, that it shows the right words, figures and drawings, that a game comes
back the same after a reload, that double clicks do no harm, and that nothing crashes.

    stet prove          # proves the claims
    stet test           # runs the tests, some of them in Chromium
    stet test --scripts # also tries the built page, with `chromium` on PATH or CHROME_PATH set

## The rules

Whatever isn't called proved here is only tested.

### Walks

A walk's timing signature is four lengths of time, called its traits. Each family's are dealt afresh.

| Trait | What it is | Range | Minimum difference |
|-|-|-|-|
| Pace | the average time from one heel to the next | 500 to 830 ms | 110 ms |
| Unevenness | how late the right foot is | 0 to 120 ms | 40 ms |
| Heel to toe | the time from a heel to its toe | 45 to 165 ms | 40 ms |
| Scuff | how long the sole drags before it lands | 0 to 195 ms | 65 ms |

**Any two members differ by the minimum in all four traits, and every stranger differs from every member
in at least one.** That's proved, and checked whenever a game is loaded.

**Shoes, floors and bags never change a timing signature.** It's proved that:
- A member's signature never changes during a game, and each sound is made from its walker's own.
- The times of the heels, toes and scuffs depend on the signature alone. Each is added to the sound once,
  at its time, and a scuff lasts its whole length.
- Any three steps in a row carry the whole signature, and one step's toe is down before the next's scuff.

The proofs say nothing of a noise's shape or loudness, the echo, the bag or Web Audio. Tests find each
heel and toe within 2 ms and each scuff within 10 ms, in all 54 mixes of shoes, floor and bag. A recording
of the built page checks one walk's timing and loudness, and that a walk stops, gives way to the next, and
is heard after the browser has suspended the sound.

### Evenings

The evenings can be played in any order, and the page names nobody in the dark. The week adds borrowed
shoes, floors, bags and ever closer strangers. It's proved that:
- An evening can begin just when all four of the family have been met.
- Each walk takes one answer, in its turn, and answering never changes the walks. Starting or answering
  one evening leaves the others as they were.
- The dog thumps her tail exactly when a member is named correctly, or chosen in a lesson.

**Every try at an evening has twelve walks, and exactly four are strangers, in an unpredictable order.**
The counts are proved, and checked whenever a game is loaded. The order is proved to come straight from a
shuffle, but only tests show that all 495 ways to place the strangers come up about equally often. Each
floor, bag and place is as likely for a stranger as for each member. A try that has no answers yet is
dealt afresh whenever it's begun.

**The strangers come closer.** It's proved that each differs by the minimum from every member in at least
three traits on Monday and Tuesday, two on Wednesday and one after that, and from some member in exactly
that many. It's only tested that on Thursday and Friday the other three traits are exactly a member's, and
that Friday's difference can be slighter than Thursday's.

**Neither kind of shoes settles whether it's a stranger.** That's proved, and so are these counts.

| Evening | Family in their own shoes | Family in one another's | Family in unfamiliar shoes | Strangers in shoes like the family's | Strangers in unfamiliar shoes |
|-|-|-|-|-|-|
| Monday | 4 | 3 | 1 | 3 | 1 |
| Tuesday to Thursday | 2 | 4 | 2 | 3 | 1 |
| Friday | 0 | 6 | 2 | 3 | 1 |

**A stranger never wears the shoes of a member they walk like,** since naming that member wouldn't show
which clue was followed. That means whoever is nearest, ties included, whoever the page names as most like
them, and anyone who shares two or more of their times exactly. Nearness is the exact sum of the four
differences, each as a share of its minimum. A walk that's like all four comes only in unfamiliar shoes.
This is proved, of lessons too. A walk that needs a disguise and can't have one is drawn again, and it's
only tested, for every way that a family can walk, that this ends.

**The page explains each stranger,** as in "most like Ada, but quicker". It's proved that this trait
differs from that member's by the minimum, and in that direction. The choice of member is proved right
when the walk is theirs with one trait changed, and is otherwise only tested.

### Results

**Each evening gets a verdict, and so does the week.** It rests on the walks where the shoes mislead,
which are just those where a member isn't in their own, or a stranger is in a member's. It's "You learned
the rhythm" exactly when there are such walks and at least two thirds were answered rightly. It's "You
learned the shoes" exactly when more than half were answered by the shoes, which includes barking at
family in unfamiliar ones. That's proved, but giving the verdict the right answers is only tested.

**Under the verdict is how many strangers got past you.** Each counts once for every trait in which they
differ by the minimum from the member you named. A button opens the lesson for the highest count, and a
tie goes to the first in the table of traits. The counts and the choice are proved, and so is it that the
chosen count isn't 0. It's only tested that the page counts just the finished results, and opens that
lesson.

**A finished result is lost only by finishing that evening again, or by saying yes to a new family,**
which forgets everything. That's proved of every save. So "Try it again" deals new walks and risks
nothing. Week shows and counts the old result, and none of the new answers, until the twelfth replaces it,
for better or worse. If you leave or reload before then, you come back to the try as to any unfinished
evening, and "Give up this try" there brings back the old result. It's proved that an unfinished try is
never a result, and that giving up drops only that try.

### Lessons

Each of a lesson's ten rounds plays a member and a stranger in the dark, and you say which was the member
(keys 1 and 2). R plays both again, and N goes on.

**Two right answers in a row at one level move it up, from Easy to Medium to Hard, and a wrong one moves
it down.** The score is the number of right answers on Hard, and three of the possible six is a pass.
That's all proved.

**Only the lesson's trait tells a round's two walks apart.** It's proved that one is the member's, and
that the stranger's is higher or lower in that trait by exactly the level's gap, which always fits the
trait's range. The other traits, the shoes, the floor and the bag are proved to be the same, and the shoes
are never the member's own.

| Gap in ms | Easy | Medium | Hard |
|-|-|-|-|
| Pace | 220 | 165 | 110 |
| Unevenness | 80 | 60 | 40 |
| Heel to toe | 80 | 60 | 40 |
| Scuff | 130 | 98 | 65 |

It's only tested that nothing else gives the member away. The member, the order, the shoes, floor and bag,
and whether the stranger is higher or lower are dealt evenly and afresh. Until the answer, the page reads
the same either way. With no bag, every heel is as loud in both walks, within 1 dB.

**A lesson is saved only by its tenth answer,** as that trait's latest score, and as its best if it's
higher. Leaving or reloading before then drops it. Playing in another tab doesn't, unless that tab moves
house. It's proved that recording a lesson changes just those two scores, and nothing at all if it's
unfinished or about a family that you've left. That the tenth answer does the recording is only tested.

**Practice never changes an evening, and an evening never changes a lesson's scores.** It's proved that
only a lesson changes a score, and that without a yes to a new family, no save lowers a best score, or
changes both a score and an evening. It's only tested that a lesson's buttons and keys never answer an
evening.

### Sharing a family

"Copy a link to this family", on Family, copies the page's address with the family after a `#`. If the
browser won't copy, the link is shown. Open it, or paste it into a tab that has the page open, and that
part leaves the address bar at once.

| If the browser has | The link |
|-|-|
| No saved game | starts one with that family, on Family, and saves it |
| A game with another family, or with the same names and other walks | asks first, as "Meet a new family" does. A yes starts the new game, and a no changes nothing |
| A game with that very family | opens Family and says so. The game is kept, so a class can come back by the same link |

If that part is cut short or can't be understood, the page says "That link couldn't be read.", and is
otherwise as it would have been.

**A link gives exactly the family that it was copied from, in any browser, and nothing else of the
sender's game.** It's proved that the text after the `#` is under 100 characters, reads back as the same
names and times, and reads as no family if it's cut short. A game with a new family is proved to start
with nobody met, no evenings and no scores. Copying and opening the link are only tested.

**Whoever sends a link keeps the family that she sent, and copying never changes a game that's already
saved, in any tab.** In a browser that has no saved game, the button saves the family on the screen like
any other game, even if the link is only shown. A tab that has missed another tab's game first shows that
game, and the link is to its family. The proofs about saves cover this one, but when it's made is only
tested.

**The built page can be served from any folder,** such as /dog/, and a link that's copied there leads back
there. A browser keeps one game for each site, so copies in two folders of a site share it.

### Saving

The game is saved in the browser after every answer. It's proved that no save changes the family, or how
they walk, unless you've said yes or it's a first visit. Recognizing a first visit is only tested.

**No tab saves over a game that it hasn't shown.** That's only tested, and the proofs about saves rest on
it, since they compare with the game that the tab has. If another tab has changed the game, the press does
nothing, and the tab shows the newer game. A lesson's tenth answer then adds its score to that game, if it
has the same family. A question about moving house is withdrawn.

**A saved game that can't be read counts as none.** The page starts a new one and says so, until you
dismiss the message or the new game is first saved. The old text is then kept under "footsteps.unread". A
link saves its family at once, so then the message stays until it's dismissed. A tab that was already open
keeps its own game, and says nothing.

**Games that earlier versions saved still load.** Their evenings keep their walks and shoes, so the rules
about shoes, and about how close the strangers come, hold only for newly dealt ones.

### On a phone

Every screen fits a width of 320 px, where the logbook is about 1,000 px high. The page scrolls so that
what a press brings up is in view, below the stairs:
- A button or a tab opens its screen with the heading in view. "See what you learned", "See the whole
  week" and "See your score" show the verdict or the score too.
- An answer shows the line that says who it was, and its explanation. The button that goes on may then
  need a scroll.
- With "Show the sound" on, each walk in the dark begins with its whole drawing in view, even a replay or
  a lesson's second walk. The answers are too, at 390 by 664 and 320 by 640. In a window that has no room
  for both, as on a phone that's held sideways, the drawing comes first.
- A walk that's played from Family, an outcome or the logbook leaves the page still, so that the next can
  be played at once. It shows on the stairs, and its drawing may need a scroll. If there turns out to be
  no sound, the page scrolls once, to say so.

## Known limits

- Nobody has listened to the page yet. The sounds were checked by measuring and drawing their samples,
  and the minimum differences and the lessons haven't been tried on players.
- Stet's pages are experimental, and this one has been tried only in Chromium. The message about a damaged
  save is marked for screen readers to announce, but hasn't been tried with one.
- One evening's verdict can be luck, and the week's is surer. Monday's rests on just seven walks.
- Counting can give a stranger away, since you're told that there are four, and the mix of shoes is fixed.
- A bag's noises keep their own time, so they fall on different steps of a round's two walks. Where
  groceries crackle just before a step that's on time, a rare random walk measures 3 ms early.
- A browser that's killed can lose the last minute of play, and a damaged save can lose all of it.
- A browser that won't save still gives a link, but its sender may not keep that family. If its saved game
  is damaged too, opening a link can show the message about that twice.
- A tab that's still running an earlier version of the page isn't held to these rules. It can drop results
  and lesson scores when it next saves.
- A link's question goes without a word when another tab saves, so it can look as if the link worked.
- A lesson that was left in a hidden tab can say that its second walk is playing after the sound is over.

## The code

All of it is in site/src, but for the scripts in site/test.

| Where | What |
|-|-|
| gait, setting, household, visit, evening, block, report, slips, round, lesson, game, link | The rules, with their claims |
| stranger, lookalike, chance | Inventing a stranger, judging whom they walk like, and the luck of the deal |
| meeting, vigil, practice, moving, sharing, keys | What a press does: meeting the family, an evening, a lesson, moving house, links and the keyboard |
| saved | The saved game, stale tabs and damaged saves |
| screens, stage, scroll, warning | Where the player is, what's on the stairs, what's in view, and warnings that stay |
| double_clicks | The two guards against double clicks, and which one a new button needs |
| sound/ | The synthesizer, and the one file that uses Web Audio |
| picture/ | The house, the dog, the walkers and the rhythm drawings, in SVG |
| app, panels/, words | What the screens show and say. app.stet also has the claims about every save |

A file's tests are beside it. Those that span several files are in retry.tests, stale_tab.tests,
unreadable_save.tests, fit.tests and in_view.tests. The tests share their ways to play in helpers.tests,
their games and old saves in samples.tests, and their phones in phones.tests.

The page uses Stet's look, icons, tabs, dialog, toasts, shortcuts and data_table. No part that fits was
left out.
