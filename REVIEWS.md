# Reviews

## 2027-01-09, of 4d31989

Two bugs, both on phones. I found no wrong score or verdict, no panic, and no lost game beyond the gaps
that are listed for the owner.

I drove the built page in Chromium, with real taps and keys: a whole week and lessons; 14 odd or damaged
links; links over a game, mid-evening and in a second tab; a refusing or missing clipboard; full, blocked
and damaged storage; Back and Forward; double taps on "Meet a new family"; an evening's results and the
week in 13 window sizes; and 885 random steps in two tabs, checking that no result or family changed
unasked. I didn't listen to it, try another browser, or measure the samples again.

### Bugs

Both start in a new browser, in a window of 390 by 664. Open the page with
`#okafor-830080165195-610040085065-720000125130-500120045000`, and listen to all four.

**1. With "Show the sound" on, a lesson's drawing is hidden behind the stairs.**
- Input: turn on "Show the sound" in any evening or lesson. Then press "Practice" and "Practice pace",
  and go on through the rounds.
- Right: the drawing is in view while the walks play. README.md offers it "for playing by eye", and
  someone who can't hear the page has little else to go by.
- Seen: the page scrolls so that the drawing is at y = 136 to 220, and the stairs cover 0 to 214. That
  happened in each of the three rounds that I tried, so the player has to scroll back every time, after
  the first walk has begun. At 320 by 640, two thirds of it can be hidden. In an evening, at either size,
  over half of it is often hidden on the walk after a stranger got past. At 360 by 740 all is well.

**2. The line that says whether an answer was right is hidden behind the stairs.**
- Input: with "Show the sound" off, press "Practice", "Practice pace" and "The first". Or play Tuesday as
  in TICKET.md's case 7, naming Ada for each stranger.
- Right: "That was a stranger, not Ada!", or "Thump, thump! It's Ada.", is in view below the stairs. It's
  the answer to what the player just did, and the ticket calls the same thing a fault in the results,
  in these same windows.
- Seen: in the lesson, the line is at y = 154 to 179 under stairs that cover 0 to 214, with part of the
  explanation, in every round that I tried. On Tuesday it was hidden for all four strangers. At 320 by
  640, the whole explanation can be hidden too. At 360 by 740 all is well.
- Likewise, after "Meet a new family" and "Move house", "Meet the Lindqvists" and the first of the family
  are behind the stairs or above the screen, at both sizes.

### For the owner to decide

README.md names each of these but the last, and each could hurt a player.

- **A sender can lose the family that she has just sent.** On a first visit, copy the link and reload
  before meeting anyone, as a phone may do while she's in a messaging app. The page still says "Meet the
  Okafors", but they walk differently, and nothing says so. She and her friend then compare weeks with
  different families. Should copying keep the family, though the ticket says that it changes nothing?
- **A link's question can go without a word.** Open a link to other Okafors in a second tab, and answer
  one more walk in the first. The second tab now shows "Meet the Okafors", with the old walks, no question
  and no link in its address bar. It looks as if the link worked.
- **A killed browser loses answers.** I played all of Monday in half a minute and killed Chromium. One
  answer of the twelve was left, with no message.
- **A tab that's been open since an earlier version loses saved work.** In a build of b7abc90, "Try it
  again" dropped the lesson scores in every tab. In one of 82ba7e4, it dropped Monday's result as well.
  Nothing says so, though the old text is kept under "footsteps.replaced".
- **The page is blank unless it's served at the top of its site.** From /dog/, its script doesn't load.
  The ticket asks for a link "at whatever address it's served".

## 2027-01-09, a second look, of 2e45e9f

One small new bug, and two more places where the bugs above show. I found no miscounted score or verdict,
no wrong timing, no panic and no lost game. The code hasn't changed, so the review above still stands.

I tried what that review didn't, on the built page in Chromium:
- **The sound.** I measured the samples of 1,728 walks, in all 54 mixes of shoes, floor and bag. Every heel
  and toe was within 1 ms. In pairs that differ as a lesson's do, the heels were within 0.4 dB, or 1.3 dB
  with a bag. A script that answered from the samples alone got 60 of 60 in a week, and 6 of 6 in each lesson.
- **The deals and the figures.** All 1,000 evenings of 200 new families had four strangers, as far from the
  family as promised. With made-up answers, their 1,200 screens of results matched a separate count.
- **Saves.** Games that I played in builds of b3dc8aa, 82ba7e4, b7abc90 and 78c474a loaded whole, and carried
  on. I also cleared the storage in the middle of an evening, and put it back.
- **The rest.** Held keys, Caps Lock, the number pad and keys behind a dialog; double taps on a processor
  that's up to ten times slower; 600 replays; a sorted logbook; a hidden tab; no Web Audio; high contrast;
  the accessibility tree; and phones with "Show the sound" on, upright and sideways.

I didn't listen to it, or try another browser or a real screen reader.

### Bugs

Each starts with the link above, and all four met.

**3. Back from another tab, a lesson says that a walk is playing when it isn't.** This one is small.
- Input: press "Practice" and "Practice pace". Go to another tab during the first walk, and come back after
  25 seconds. Both walks have been played by then.
- Right: "That was the second walk.", since the sound is over.
- Seen: "The second walk is playing…", with its button lit and its footprints climbing the stairs from the
  bottom, for 7 seconds of silence. It looks as if the sound has failed.

**More of bug 1: on a phone that's held sideways, a lesson's drawing is above the screen.**
- Input: at 844 by 340, turn on "Show the sound", and go through "Practice pace".
- Right: the drawing is in view while the walks play.
- Seen: in each of three rounds it was at y = -168 to -84, so none of it shows. It's the same at 667 by 331.

**More of bug 2: an evening can open with its heading behind the stairs.**
- Input: at 390 by 664, finish Monday and begin Tuesday. Go to Family, and press "On to Tuesday evening".
- Right: the day and "The great shoe muddle" are in view, below the stairs.
- Seen: the title is at y = 195 to 220, and the stairs cover 0 to 214. The tabs are above the screen, so
  nothing says which evening it is. At 320 by 640, "On to Wednesday" from the results does the same.

### For the owner to decide

- **A near miss on the rhythm can be blamed on the shoes.** README.md says that a stranger never wears the
  shoes of the member they walk most like, but holds that only for the member that the game picks.
  - On Monday and Tuesday, 183 of 1,600 strangers wore the shoes of a member who's just as near, by the
    game's own measure. With the link above, one walked 500, 0, 165, 65 in boots, which is four minimum
    differences from both Ada and Otis. Naming Otis gave "The shoes fooled you. They walk most like Ada",
    and such an answer counts toward "You learned the shoes."
  - On Wednesday, 3 of 800 wore the shoes of the one member with whom they share two traits exactly. One had
    Nana Bea's pace, scuff and slippers, and was called most like Otis, with whom it shared no time at all.
  - Should a stranger keep out of those members' shoes too?
