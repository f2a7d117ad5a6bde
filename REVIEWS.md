# Reviews

## 2027-01-08, at cdb54fc (swaps)

Two bugs, both in saving, and both rare. None was found in swaps or in the other rules.

### What was tried

All of it was in Chromium, on the page that `stet run` serves.

- The ticket's seven cases, which pass.
- About 1,900 random entries over all 150 storms, of which 437 were swaps, with removals and reloads.
  The words, charge, refunds, refusals, glow, aims, warning and three-star cost matched a separate
  model. In 50 storms, hints then led on to a win with the right stars. The slowest took 0.13 s.
- Two tabs, an old save with two words on one rod, a dozen kinds of damaged save, and full storage.
- Enter twice and held down, double clicks, keys over a dialog, text that isn't letters, odd links,
  and five phone sizes. No real phone, screen reader or speaker was tried.

### Bug 1: a damaged field name wipes out every storm, with no warning

**Input.** Put this in `progress`, and open the page. One letter of `attempts` is wrong.

    {"latest":2,"attemptz":[[1,{"words":["STARE","STOW","STORM","STORK","STICKY"],"stars":3,"hints":0}],[2,{"words":["WHEY"],"stars":2,"hints":1}]]}

**Right answer.** The page says that some or all of the progress couldn't be read, and copies the text
to `progress.unread` before saving over it. README.md says both, under "If a save is damaged".

**What it did.** Every storm is empty, the picker says "0 of 300 stars", and there's no warning. After
WHEAT is played, the save has only that word, and there's no `progress.unread`. The old text is under
`progress.replaced`, which README.md doesn't mention, and the next such damage overwrites it.

Storm 1 loses its words just as silently with `"wordz"` for its `"words"`, and its stars with
`"starz"`. A tab that's already open drops its progress too.

### Bug 2: after one failed save, a tab can stop saving for good, though there's room

**Input.**

1. In tab A, play STORM in storm 1. Fill the site's local storage, and play STOW. Dismiss the notice
   "Your changes couldn't be saved on this device."
2. Free the storage. In tab B, open `?storm=2` and play WHEAT, which is saved.
3. In tab A, play STORK, STARE and STICKY, which wins with three stars. Reload it.

**Right answer.** The moves of step 3 are saved, since there's room and "your browser keeps each one's
words and stars". With no tab B, the next move after the storage is freed is saved, along with the
earlier ones. At the least, the player is told that these moves are being lost.

**What it did.** Tab A saves none of them, and shows the win with no notice. After the reload, storm 1
has only STORM, and no stars. Until then, tab A doesn't take in tab B's moves either, even in the same
storm. Tab B's progress is safe.

### For the owner to decide

- **Should a saved word that isn't listed count as damage?** With STOV for STOW in a won storm, the
  word is dropped and the storm is no longer won. There's no warning, and no copy once it's saved over.
- **Should one bad character cost every storm?** A `}` missing from storm 2's entry makes the whole
  text unreadable, so storm 1 starts afresh too. The page does warn, and keeps the text.
- **Should the notice of a failed save come back?** Once it's dismissed, later moves that can't be
  saved say nothing. Until it's dismissed, it covers Enter and the lower keys at 390 by 800.
- **Should a double click on "Next storm" move just one storm?** If storms 1 and 2 are both won, it
  goes from 1 to 3.
