# Forked Word Lightning

This is a word puzzle that you play in a browser. A storm hangs over five lightning rods, and the
words that you type grow into one forked bolt. Letters cost charge, but words that begin alike share
a trunk and pay for it once. Reach every rod before your charge runs out, and the whole bolt strikes.

## Win your first storm

The game is written in Stet, whose pages are experimental, and it has only been tried in Chromium.
With Stet and Node 22.15 or later installed, run this in the project's folder:

    stet run --watch

Then open <http://127.0.0.1:8080/?storm=1>. You have 19 charge, and each rod shows its *aim*. The
Steeple's is "←1 in 5", which asks for five letters whose bends add up to 1 to the left. The keys show
that S bends ←1, T ←1, O 2→, R ←2 and M 1→, so STORM will do. Type these words, and press Enter after
each.

| Word | It reaches the | It pays for | Cost | Charge left |
|-|-|-|-|-|
| STORM | Steeple | S, T, O, R and M | 5 | 14 |
| STORK | Castle | K | 1 | 13 |
| STOW | Windmill | W | 1 | 12 |
| STARE | Lighthouse | A, R and E | 3 | 9 |
| STICKY | Mast | I, C, K and Y | 4 | 5 |

The bolt strikes, and the page shows three stars and "A perfect bolt". It says "You spent 14 charge,
and no words in the list can do it for less." Press "Next storm" to go on.

## What's proved, and what's only tested

**The game's bookkeeping is proved,** for every call that returns. The charge always equals the number
of distinct word beginnings in the bolt, any storm that's made can be won within its charge, and
removing a word never erases a branch that another uses. The rules for swaps, balloons and stars are
proved too, and so is what's kept of a damaged save's entries or of another tab's moves.

**The search and the page are only tested.** That covers each storm's least cost, the hints, all that's
drawn and said, finding a damaged save's entries, and writing the save. The proofs don't say that the
page gives the rules the right storm, the right word and the newest save, or that it shows and saves
their answers. They also take the word list and the bends as given.

**Some things are neither.** The scenery has mostly been checked by eye. The sound was measured by
hand, but nobody has heard it, and no real phone or screen reader has been tried.

## The rules

A rule that's proved ends with the names in site/src/rules that hold its claims. The others are
[only tested](#how-the-rest-is-tested).

### Words and charge

- The list has about 5,000 words of 4 to 6 letters, and leaves out most plurals.
- A letter moves the bolt down one row, and sideways by its own bend, whatever came before it.
  (Proved: `a_letter_moves_by_its_bend`.)
- The charge spent is the number of distinct beginnings of the bolt's words. Adding a word takes 1 for
  each of its beginnings that the bolt lacks. (Proved: `Bolt`, `the_charge_counts_beginnings`,
  `Bolt.cost_of`, `Game.add`.)
- Removing a word refunds 1 for each of its beginnings that no other word has. Straight after it's
  added, that's what it cost. Every other word keeps its whole path and its rod, and the storm stays
  the same. (Proved: `Bolt.refund_for`, `a_refund_matches_the_cost`, `Bolt.remove`, `Game.take_back`.)
- Adding a word is refused just when it's unlisted, already in the bolt, blocked by a balloon or too
  costly for the charge that's left. A blocked word is never refused for its cost. (Proved: `Game`,
  `Game.refusal`.)
- A word reaches a rod by ending on its tip, and not by passing through. A rod's word is the earliest
  in the bolt that does so. Every other word is a *stray*, which still costs charge. (Proved:
  `Game.word_at`, `rods_of`, `stray_words`.)
- A move adds, removes or swaps in just its own word, and changes no other storm and no count of
  hints. A refused word changes nothing. (Proved: `Progress.add_or_swap`, `Progress.take_back`.)

### Winning

- A storm is won exactly when a word ends on every rod. (Proved: `Game.is_won`.)
- Each of the five rods stands where a listed word ends, and those are the storm's *known words*. They
  touch no balloon, the charge covers them together, and playing them wins. (Proved: `Storm`,
  `every_storm_can_be_won`.)
- No unblocked words can win a storm for less than its known words do.
- The rods stand from left to right, at least 3 columns apart, so no word reaches two. (Proved:
  `Storm`, `no_word_reaches_two_rods`.)
- Only a win earns stars. It earns three if it costs no more than the known words, two if it's within
  2 of them, and otherwise one. A storm keeps the most that it has earned. (Proved:
  `Progress.add_or_swap`, `Progress.take_back`.)

### Swaps

- A word asks for a swap exactly when it's listed, unblocked, not in the bolt, and ends on a rod that
  has a word. You get the old word's refund, and pay what the new one costs without it. So START for
  STARE, with no other word, is 5 back and 5 to pay. (Proved: `Game.swap_for`.)
- Enter makes the swap just when the charge that's left, with the refund, covers the cost, and this
  tab has shown the old word. It needn't be cheaper. Otherwise nothing changes, and the word is never
  added as a stray. (Proved: `Game.swap`, `Progress.add_or_swap`.)
- The new word takes the rod, the old one alone leaves the bolt, and the charge changes by just the
  refund and the cost. Every other rod keeps its word, so a stray stays a stray. (Proved:
  `Game.swap`.)
- If a tab missed the save in which another played the old word, Enter only brings it up to date and
  offers the swap. A second Enter makes it.
- The meter marks only what a swap would take beyond its refund.

### Balloons

- Letters are blocked exactly when one of them lands on a balloon, and the hit that's found is the
  first. Passing by between rows is fine. (Proved: `first_hit`, `is_blocked`.)
- No letter of a played word lies on a balloon, whether it was typed, swapped in, hinted or read from
  a save. (Proved: `Game`, `no_letter_lies_on_a_balloon`.)
- The typed bolt stops at that balloon, which is marked. The meter then shows no cost, and no rod
  shows an aim. The page says "STO hits a balloon.", also on Enter and even if the word is unfinished.
  Letters that begin no word get their usual message instead.
- Keys that would land on a balloon are marked, whether or not they go on to a word, and even after an
  earlier letter has hit one. The word list still counts and shows blocked words, but strikes them
  through. Screen readers get both, and where the balloons are.

### Scouting and hints

Typing is free until you press Enter. The glow, the messages about where letters lead, the hints and
the warning that you can't finish all count only unblocked words, and no swaps.

- A rod is picked to glow exactly when it has no word, and your letters, or none, can be finished into
  a word that ends on it and would be accepted now. Only that one word counts, so it may leave too
  little for the other rods. (Proved: `rods_open_to`.)
- Cost aside, letters *lead to* a rod exactly when it has no word, and a listed, unblocked word that
  begins with them ends on it. (Proved: `Rod.lies_ahead_of`.)
- If your letters aren't a word yet, and lead to rods only by words that cost too much, the page says
  so. It also warns you just when the bolt can't be finished without removing a word.
- The list under the rods has just the words that begin with what's typed.
- Following the hints wins. They keep typed letters that lead to a cheapest finish, and ask for no word
  back that could have stayed. Your result says how many you took.
- Counting a hint adds 1 to its storm's count, up to 2^56, and never panics. It changes nothing else,
  so it costs no stars. (Proved: `Progress.count_hint`.)
- Hints are still given once their count can go no higher.

### Seasons

- There are two seasons, and nothing is locked. `?storm=12` links to a storm, and the picker adds up
  each season's stars.
- The first season, storms 1 to 100, has no balloons. (Proved: `storm_numbered`.)
- Each storm of the second, 101 to 150, has two to five balloons, in rows 1 to 3 and within 9 columns
  of the middle, which make its cheapest bolt cost more. No two of the 50 have the same rods, and no
  first letter alone can win more than 20 of them.
- Every storm has at least 2 more charge than its known words need. Within a season, a later storm
  never has more to spare than an earlier one. (Proved: `spare_charge_never_rises`.)
- That falls in steps from 5 to 2 in the first season. In the second it's 4 up to storm 105, 3 up to
  125, and then 2.

### The screen

- Click a letter of the bolt to fork from there, and again for the next branch if several cross. Any
  part of its badge will do, and where two overlap, the one on top gets the click.
- On a phone, at 390 by 800 or 800 by 390, the sky, the keys and each rod's aim or Remove button show
  without scrolling. Strays get one more row, which scrolls sideways if there are many.
- In a window that's short but wide, the word list takes whatever height is left. At any size, a
  mouse's plain wheel reaches every listed word and every Remove button, and moves a row sideways.
- If your device asks for less motion, nothing flashes, and the balloons keep still.
- Mute stops every sound, and each thunder stops the last.

### Saving

- Your browser keeps each storm's words, stars and hints.
- The page rebuilds a game from its words after each move and on a reload. That gives the same words in
  the same order, on the same rods, for the same charge. So saved words are never swapped, and if an
  older save has two on one rod, the later is a stray. (Proved: `replaying_changes_nothing`.)
- A saved word is left out only if it's unlisted or blocked, or the charge can't cover it along with
  those that were kept. It takes no other with it. (Proved: `Game.after`.)
- If a move or Mute can't be saved, play goes on, and the page says "Your changes couldn't be saved on
  this device.", to screen readers too, and also on a win. The notice can't be dismissed, and covers
  no key, no button and no warning of damage.
- Each move tries again. Once there's room, it's saved along with the tab's earlier unsaved ones, and
  the notice goes.
- When a tab takes in a newer save, a storm in which it has no unsaved moves is just as saved. Any
  other keeps the tab's words, unless the save has a changed entry for it too, if only by a hint. Then
  the saved words stand. Either way, it gets the higher stars and the higher count of hints. (Proved:
  `merged`.)
- If that drops a tab's unsaved words, its notice stays until it next saves.

### Damaged saves

- A save is damaged exactly when the strict JSON reader refuses it, or it has a storm number outside 1
  to 150 or an unlisted word. What's salvaged has neither. A blocked word isn't damage. (Proved:
  `read_save`, `read_intact`.)
- That reader refuses a field name that the game doesn't write, and a value that's out of range or of
  the wrong kind, such as null. It accepts a field that's left out.
- Each storm gets the whole of its first readable entry, less any unlisted words, whatever the other
  entries hold. With none, it starts afresh. An entry is readable if the strict reader takes it and its
  number is a storm's. (Proved: `readable_attempts`, `read_entry`.)
- A latest storm that can't be read is storm 1, and a link still wins.
- If the text can't be read at all, as when it's cut short or lacks a bracket, everything starts
  afresh. A tab that was already open goes on with what it had.
- The page says that some or all of the progress couldn't be read, to screen readers too, until a word,
  a swap, a removal, a hint or a change of storm has been saved. Play goes on meanwhile.
- Before anything is saved over the damaged text, it's copied whole to `progress.unread`. If that holds
  an earlier one, it goes to `progress.unread.2`, and so on. With no room for the copy, nothing is
  saved.

## Limits

- Stars and hints that are edited by hand are believed if they're in range, since nobody else is
  cheated. So is one listed word, or one storm's number, in place of another, and any word that the
  charge then can't cover is left out with no warning.
- A browser's crash can lose the last minute of saves. By Stet's guide, this storage can also lose one
  of two moves that tabs make within milliseconds.
- A phone on its side may need scrolling if it's smaller than 800 by 390.
- Forced colors aren't supported.
- The site must be served from the top of its address.
- A double click on "Next storm" may pass a storm that's won.

## How the rest is tested

- **All 150 storms** are made, compared with rules/published_storms.txt, and won by a saved game.
  With `--scripts`, that runs as JavaScript too.
- **A second search** checks every storm's least cost and the second season's limits. It shares only
  the list and the bends with the game's. Both are compared with one that tries every choice, in
  sixteen cases, of which six have a balloon.
- **The hints and the warning** are tried on generated positions and samples. From an empty bolt, the
  hints have to win every storm of the second season for the least.
- **Noticing a newer save and writing the result** are compared with a plain model, as two tabs make
  random moves while the storage fills and empties.
- **Finding a damaged save's entries** is tried on many kinds of damage. A slip at any character of a
  sample save has to count as damage, unless the game could have written the result.
- **The page's tests** read back its text, its layout and its labels for screen readers. They check the
  drawing and the clicks against the canvas's own pixels, and listen through a fake speaker.

## Working on the code

Run `stet prove` to prove the claims, and `stet test --scripts` to run the tests, which need Chromium.
`stet release` writes the site to site/dist.

| In site/ | What it has |
|-|-|
| src/rules/ | This is the game, with no vars or views. A search proposes words, and `Storm` puts rods under them. |
| src/play.stet | This has the state, and each move that a player can make. |
| src/saving.stet | This keeps the progress and Mute in the browser's storage. |
| src/sky/ | This is the canvas. picture.stet draws a frame, and targets.stet finds what a click is on. |
| src/panel/ | These are the keyboard, the lists and the dialogs. |
| style.css | This has the page's frame, and lists its five layouts. |

Tests lie beside their code, and the page's share their helpers through player.tests and saves.tests.
Keep each claim, spec function and slow model apart from the code that it checks, even where it looks
like a copy.

rules/first_season.stet works out its storms from the word list and the bends, and
rules/second_season.stet has its own written out. A change to the list or the bends can spoil either.
Players' saved games and links rely on them, so if a change fails the test of the published storms,
undo it, and leave the record alone. No word may leave the list either, since a saved game could have
it. rules/words.tests checks that, and says how to add one.

The page uses Stet's look, icons, dialog and toasts. The warnings of a damaged save and a failed one
aren't toasts, since they have to stay until a move is saved, and then go. It leaves four parts that
might have fitted:

- A **combobox** would cover the keys with its list, and Enter has to play the word, not pick one.
- **shortcuts** isn't needed, since the only keys are those that type a word.
- **tabs** isn't needed, since the picker shows both seasons at once.
- **extra/undo** isn't needed, since any word can be removed or played again at any time.
