# Reviews

## 2027-01-08, at cdb54fc (swaps)

Two bugs, both in saving, and both rare. None was found in swaps or in the other rules.

### What was tried

All of it was in Chromium, on the page that `stet run` serves.

- The ticket's seven cases, which pass.
- About 1,900 random entries over all 150 storms, of which 437 were swaps, with removals and reloads.
  The words, charge, refunds, refusals, glow, aims, warning and three-star cost matched a separate
  model. In 50 storms, hints then led on to a win with the right stars. The slowest took 0.13 s.
- Two tabs, an old save with two words on one rod, a dozen kinds of damaged save, and full storage.
- Enter twice and held down, double clicks, keys over a dialog, text that isn't letters, odd links,
  and five phone sizes. No real phone, screen reader or speaker was tried.

### Bug 1: a damaged field name wipes out every storm, with no warning

**Input.** Put this in `progress`, and open the page. One letter of `attempts` is wrong.

    {"latest":2,"attemptz":[[1,{"words":["STARE","STOW","STORM","STORK","STICKY"],"stars":3,"hints":0}],[2,{"words":["WHEY"],"stars":2,"hints":1}]]}

**Right answer.** The page says that some or all of the progress couldn't be read, and copies the text
to `progress.unread` before saving over it. README.md says both, under "If a save is damaged".

**What it did.** Every storm is empty, the picker says "0 of 300 stars", and there's no warning. After
WHEAT is played, the save has only that word, and there's no `progress.unread`. The old text is under
`progress.replaced`, which README.md doesn't mention, and the next such damage overwrites it.

Storm 1 loses its words just as silently with `"wordz"` for its `"words"`, and its stars with
`"starz"`. A tab that's already open drops its progress too.

### Bug 2: after one failed save, a tab can stop saving for good, though there's room

**Input.**

1. In tab A, play STORM in storm 1. Fill the site's local storage, and play STOW. Dismiss the notice
   "Your changes couldn't be saved on this device."
2. Free the storage. In tab B, open `?storm=2` and play WHEAT, which is saved.
3. In tab A, play STORK, STARE and STICKY, which wins with three stars. Reload it.

**Right answer.** The moves of step 3 are saved, since there's room and "your browser keeps each one's
words and stars". With no tab B, the next move after the storage is freed is saved, along with the
earlier ones. At the least, the player is told that these moves are being lost.

**What it did.** Tab A saves none of them, and shows the win with no notice. After the reload, storm 1
has only STORM, and no stars. Until then, tab A doesn't take in tab B's moves either, even in the same
storm. Tab B's progress is safe.

### For the owner to decide

- **Should a saved word that isn't listed count as damage?** With STOV for STOW in a won storm, the
  word is dropped and the storm is no longer won. There's no warning, and no copy once it's saved over.
- **Should one bad character cost every storm?** A `}` missing from storm 2's entry makes the whole
  text unreadable, so storm 1 starts afresh too. The page does warn, and keeps the text.
- **Should the notice of a failed save come back?** Once it's dismissed, later moves that can't be
  saved say nothing. Until it's dismissed, it covers Enter and the lower keys at 390 by 800.
- **Should a double click on "Next storm" move just one storm?** If storms 1 and 2 are both won, it
  goes from 1 to 3.

## 2027-01-08, at 49e2182 (a second look)

One small bug, in clicking the sky, which costs no charge and loses nothing. The code hasn't changed
since the review above, so its two bugs are still open, and weren't tried again.

### What was tried

All of it was in Chromium, on the site that `stet release` writes. No real phone, screen reader or
speaker was tried.

- The canvas, in about 200 random positions at a phone's size and a laptop's. Every letter was drawn on
  the spot that a separate model gave it, and 980 clicks on the middles of badges and next letters
  typed the right letters. Then the ends of wide badges, which gave bug 3.
- Sixteen window sizes from 320 by 200 to 3840 by 2160, in play and after a win, where every button
  could be reached. Also high contrast, a window of one pixel, and a frame clock set 90 days on.
- Back to a page that another tab had overtaken, a frozen tab, and storage that's blocked or cleared.
- Editing in the middle of the field, an input method, a paste of a million letters, fast taps, double
  taps in the picker, sound after Escape as the first key, and a result copied before and after a
  stray is removed.
- README.md's "Limits": a killed browser, two tabs moving at once, two entries for one storm, and
  hints at 2^53 + 1 and 2^56. Each did as it says.

### Bug 3: tapping the first letter of a wide badge picks a letter from the next column

**Input.** At 390 by 800, play STORM, BANG and EIGHT in storm 1. Their first letters share one badge,
"S·B·E". With the field empty, tap the middle of its S, at (167, 106).

**Right answer.** The field has S, and further taps give B and E, as they do on the badge's B or E.
README.md says "Click a letter of the bolt to fork from there, and again for the next branch if
several cross."

**What it did.** The field has A, which begins no word of the bolt, and further taps leave it at A. If
DRESS has been played too, it has D, so the fork is from another word's branch.

It's the same at 800 by 390. At 1280 by 800 it takes a fourth letter: play TRAP in place of DRESS, and
a click on the S of "S·B·E·T" gives A.

### For the owner to decide

- **Should a short window with a mouse get the phone's rows?** At 1280 by 540, as on a small laptop
  that's zoomed in, ST lists 131 words and six show, above an empty space. Of five strays, two show
  their Remove buttons. Neither row has a scroll bar or answers a plain wheel. Scrolling sideways works.
- **Should a smaller phone on its side show the keys with the sky?** At 640 by 360 they're wholly
  below the screen, so the bolt can't be watched while typing. README.md promises only 800 by 390.
- **Should high contrast be supported?** With a light theme's forced colors, Mute and "How to play" are
  black on the night sky, and can hardly be seen. All the meter's cells look empty, though its number
  is right.
- **Is it all right that a crash can lose a win?** A three-star win was gone after the browser was
  killed 1 s later, and kept at 8 s. Of two tabs' moves within 10 ms, one was lost with no notice,
  which a person could hardly bring about. README.md names both.
- **Should a storm number that's out of range count as damage?** With 901 for 1 in a saved entry, storm
  1 is empty and there's no warning, much as in bug 1. The entry does stay in the save.
- **Will the game be served from a folder?** The released site works only at the top of its site.
  Under /dist/ it shows just "This page did not load fully." README.md doesn't say so.
