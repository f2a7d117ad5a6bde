# Forked Word Lightning

A word puzzle on a canvas. A storm hangs over five lightning rods, and the words that you type grow
into one forked bolt. Reach every rod before your charge runs out, and the whole bolt strikes.

It's written in Stet, whose pages are experimental. It has only been tried in Chromium.

    stet run --watch    # serves it at http://127.0.0.1:8080, with Node 22.15 or later
    stet prove          # proves the claims
    stet test           # runs the tests, of which the page's need Chromium
    stet release        # writes the site to site/dist

## How to play

- **Type a word and press Enter.** Each letter drops the bolt by a row, and bends it by the amount on
  its key. The list has about 5,000 words of 4 to 6 letters, and leaves out most plurals.
- **End it on the tip of a rod.** Passing through isn't enough. A word that misses can be played,
  and still costs.
- **Scout for free.** A rod that needs a word glows for as long as your letters, or none, begin a
  word that ends on it and that you have the charge for. Only that one word counts, so it may leave
  too little for the other rods. If your letters aren't a word yet, and only words that cost too
  much lead from them to a rod, the page says so.
- **Share trunks.** STORM costs 5, and STORK then costs 1. Click a letter of the bolt to fork from
  there, and again for the next branch if several cross. Any part of a badge will do, and where two
  overlap, the one on top gets the click. Remove a word to get its own letters back.
- **Swap in a better word.** If its rod has a word already, Enter swaps them.
- **Spend less for more stars.** The cheapest bolt earns three, and one within 2 of it earns two.
  Hints cost no stars, but your result says how many you took.

There are two seasons, and nothing is locked. In storms 1 to 100, the charge to spare falls in steps
from 5 to 2. Storms 101 to 150 have balloons, and 4 to spare up to 105, 3 up to 125, and then 2.
`?storm=12` links to a storm. Your browser keeps each one's words and stars, and the picker adds up
each season's. If your device asks for less motion, nothing flashes, and the balloons keep still.

On a phone, at 390 by 800 or 800 by 390, the sky, the keys and each rod's aim or Remove button show
without scrolling. Words that no rod needs get one more row, which scrolls sideways if there are many.
In a window that's short but wide, the word list takes whatever height is left. At any size, a mouse's
plain wheel reaches every listed word and every Remove button, and moves a row sideways.

## Swaps

- **The new word takes the rod, and the old one leaves the bolt.** You get the refund on the old
  word's Remove button, and pay what the new word costs without it. So START for STARE, with no other
  word, is 5 back and 5 to pay.
- **A swap is accepted if the charge that's left, with the refund, covers the cost.** It needn't be
  cheaper. The meter marks only what it would take beyond the refund.
- **It happens whole or not at all,** and a refused one changes nothing. Every other rod keeps its
  word, and every stray stays a stray, also after a reload.
- **A word that's unlisted, blocked or already in the bolt is refused,** and swaps nothing. One that
  ends on no rod is added as a stray.
- **The glow, the hints and the warning that you can't finish count no swaps.**
- **No tab swaps out a word that it hasn't shown.** If it missed the save in which another tab played
  that word, Enter only brings it up to date and offers the swap. A second Enter makes it.
- **Saved words are never swapped.** An older save may have two words that end on one rod. It keeps
  both, and the later is a stray.

## Balloons

- **A word is blocked if any of its letters lands on a balloon.** Passing by between rows is fine. A
  blocked word is refused for no charge, and that reason comes before cost.
- **The bolt stops at the first balloon,** which is marked, and the page says "STO hits a balloon."
  Enter says the same, even if the word is unfinished. Letters that begin no word get their usual
  message, though the bolt still goes no farther than the balloon. While the bolt is stopped, the
  meter shows no cost, and no rod shows an aim.
- **Keys that would land on a balloon are marked,** whether or not they go on to a word, and even
  after an earlier letter has hit one. The word list still counts and shows blocked words, but
  strikes them through. Screen readers get both, and where the balloons are.
- **Only unblocked words count** for the glow, the messages, the hints, the warning that you can't
  finish and the three-star cost.
- **A saved word that's blocked is left out,** and takes no other with it. That isn't damage.

Each storm of the second season has two to five balloons, in rows 1 to 3 and within 9 columns of the
middle, which make its cheapest bolt cost more. No two of the 50 have the same rods, and no first
letter alone can win more than 20 of them.

## If a move can't be saved

- Play goes on, and the page says "Your changes couldn't be saved on this device.", to screen readers
  too, and also on a win. It says the same if Mute can't be saved.
- The notice can't be dismissed, and covers no key, no button and no warning of damage. Each move tries
  again, and the notice goes when one is saved.
- Once there's room, a tab's next move is saved along with its earlier unsaved ones. The storms that
  other tabs changed meanwhile are kept.

## If a save is damaged

- A field name that the game doesn't write, a storm number outside 1 to 150 and an unlisted word all
  count as damage, as does a value of the wrong kind, such as null. A field that's left out doesn't.
- Each storm's entry stands by itself. One that can't be read, or has such a name or number, starts
  afresh, and every other keeps its words, stars and hints. An unlisted word loses only itself. A
  latest storm that can't be read is storm 1, and a link still wins.
- If the text can't be read at all, such as one that's cut short, everything starts afresh. A tab
  that was already open goes on with what it had.
- The page says that some or all of the progress couldn't be read, to screen readers too, until a
  word, a swap, a removal, a hint or a change of storm has been saved. Play goes on meanwhile.
- Before anything is saved over the damaged text, it's copied whole to `progress.unread`. If that
  holds an earlier one, it goes to `progress.unread.2`, and so on. With no room for the copy, nothing
  is saved.

## Limits

- If another tab saves a change, even a hint, to a storm in which this one has unsaved moves, the saved
  words stand and play goes on from them. That storm keeps the higher stars and the higher count of
  hints. The notice stays until this tab next saves.
- If two readable entries name one storm, nothing says which is its own, so the first is kept.
- A storm's count of hints stops at 2^56, and hints are still given.
- Stars and hints that are edited by hand are believed if they're in range, since nobody else is
  cheated. So is one listed word, or one storm's number, in place of another, and any word that the
  charge then can't cover is left out with no warning.
- A missing bracket makes the whole save unreadable.
- A browser's crash can lose the last minute of saves. By Stet's guide, this storage can also lose
  one of two moves that tabs make within milliseconds.
- A phone on its side may need scrolling if it's smaller than 800 by 390.
- Forced colors aren't supported.
- The site must be served from the top of its address.
- A double click on "Next storm" may pass a storm that's won.

## The rules that it keeps

These are **proved**, for every call that returns. The files are in site/src/rules.

| Rule | Where |
|-|-|
| The charge spent is the number of distinct beginnings of the bolt's words. | `Bolt`, `the_charge_counts_beginnings` |
| Each of a storm's five rods stands where a listed word ends. Those five are the storm's *known words*. They touch no balloon, the charge covers them together, and playing them wins. | `Storm`, `every_storm_can_be_won` |
| No letter of a played word lies on a balloon, whether it was typed, swapped in, hinted or read from a save. | `Game`, `no_letter_lies_on_a_balloon` |
| Letters are blocked exactly when one of them lands on a balloon, and the hit that's found is the first. | `first_hit`, `is_blocked` |
| Storms 1 to 100 have no balloons. | `storm_numbered` |
| Removing a word removes only that word. Every other keeps its whole path and its rod, and the storm stays the same. | `Bolt.remove`, `Game.take_back` |
| A word costs 1 for each of its beginnings that the bolt lacks, and adding it takes just that. | `Bolt.cost_of`, `Game.add` |
| A word's refund is 1 for each of its beginnings that no other word has, and removing it gives back just that. Straight after it's added, that's what it cost. | `Bolt.refund_for`, `Game.take_back`, `a_refund_matches_the_cost` |
| A word asks for a swap exactly when it's listed, unblocked, not in the bolt, and ends on a rod that has a word. The refund is that word's, and the cost is the new word's in the bolt without it. | `Game.swap_for` |
| A swap is made exactly when the charge that's left, with the refund, covers the cost, and the charge changes by just those two. Otherwise nothing changes. | `Game.swap` |
| After a swap the new word is on that rod, the old one alone has left the bolt, and every other rod keeps its word. | `Game.swap` |
| A game has only listed, unblocked words, none of them twice, and never spends more than its charge. Adding a word is refused only for one of those reasons, and a blocked one never for its cost. | `Game`, `Game.refusal` |
| A game is won exactly when a word ends on every rod. | `Game.is_won` |
| The rods stand from left to right, at least `rod_gap` (3) columns apart, so no word reaches two. | `Storm`, `no_word_reaches_two_rods` |
| Within a season, a later storm never has more charge to spare than an earlier one, and each has at least 2. That's counted from its known words, which are only tested to be the cheapest. | `spare_charge_never_rises` |
| A letter moves the bolt down one row, and sideways by its own bend, whatever came before it. | `a_letter_moves_by_its_bend` |
| A rod's word is the earliest in the bolt that ends on it, and every other word is a stray. | `Game.word_at`, `rods_of`, `stray_words` |
| A rod is picked to glow exactly when it has no word, and the typed letters can be finished into a word that ends on it and would be accepted now. | `rods_open_to` |
| Cost aside, letters lead to a rod exactly when it has no word, and a listed, unblocked word that begins with them ends on it. | `Rod.lies_ahead_of` |
| Rebuilding a game from its words, as the page does after each move and on a reload, gives the same words in the same order, on the same rods, for the same charge. | `replaying_changes_nothing` |
| A saved word is left out only if it's unlisted or blocked, or the charge can't cover it along with those that were kept. | `Game.after` |
| A move adds, removes or swaps in just its own word, and a refused word changes no progress. | `Progress.add_or_swap`, `Progress.take_back` |
| A word that asks for a swap is never added as a stray. Enter makes the swap just when the charge covers it and this tab has shown the old word. | `Progress.add_or_swap` |
| Only a win earns stars: three if it costs no more than the storm's known words, two if it's within 2 of them, and otherwise one. A storm keeps the most that it has earned. | `Progress.add_or_swap`, `Progress.take_back` |
| A move changes no count of hints, and no other storm. Counting a hint never panics. It adds 1 to that storm's hints, unless they're at their maximum of 2^56, and changes nothing else. | `Progress.add_or_swap`, `Progress.take_back`, `Progress.count_hint` |
| When a tab takes in a newer save, a storm that it hadn't changed is just as saved. One that it had keeps the tab's words, unless the save has a changed entry for it too, and gets the higher stars and hints. Noticing the newer save and writing the result are only tested. | `merged` |
| Of a damaged save's entries, each storm gets the whole of its first readable one, less any unlisted words, whatever the others hold, and nothing if it has none. An entry is readable if the strict JSON reader takes it and its number is a storm's. Finding the entries and passing them on are only tested. | `readable_attempts`, `read_entry` |
| A save counts as damaged exactly when the strict JSON reader refuses it, or it has a storm number outside 1 to 150 or an unlisted word. What's left of it has neither. That the reader refuses a misspelled name is only tested. | `damage_in`, `read_sound` |

The proofs stop at the edge of rules/. They don't say that the page passes these functions the right
storm, the right word and the newest save, or that it draws and saves their answers. Saved words are
played again under the rules, but saved stars and hints are only checked, as they're read, to be in
range. The claims take the list and the table of bends as given.

These are **only tested**:

- That each of the 150 storms gets made, with the rods, balloons, charge and least cost that are on
  record in rules/published_storms.txt, and that a saved game still wins it. With
  `stet test --scripts`, that runs as JavaScript too.
- That no unblocked words can win a storm for less than its three-star cost. All 150 are checked by a
  second method, which shares only the list and the bends with the game's search. The two are
  compared with one that tries every choice, in sixteen cases, of which six have a balloon.
- That all 50 storms of the second season keep the limits under "Balloons", by that second method.
- That following the hints wins, and that the warning that a bolt can't be finished comes just when
  the second method says so. Both are tried on generated positions. From an empty bolt, the hints
  win every storm of the second season for the least.
- That hints ask for no word back that could have stayed, and keep typed letters that lead to a
  cheapest finish. Both are tried on samples.
- That the page passes on the words that it really showed, so that a tab offers a swap before it
  takes out a word that it had missed.
- That every move is saved, or the page says that it isn't. Two tabs make random moves while storage
  fills and empties, and are compared with a plain model.
- That a damaged save's entries and latest storm are found, that one that's cut short isn't guessed
  at, and that the page warns of the damage and keeps the text. A slip is tried at each character of a
  save, and has to count as damage unless the game could have written the result.
- That a click picks the badge that shows there, which is checked against the canvas's own pixels.
- That the list under the rods has just the words that begin with what's typed.
- All that the page shows and does: the bends on the keys, the meter, the costs and refunds that it
  prints, the messages, the aims, that the right rods glow, where the bolt and the balloons are drawn,
  which keys and words are marked, each season's stars, the flash, saving, two tabs at once, a
  phone's layout and the wheel. Labels for screen readers are read back, but no real screen reader has
  been tried.

The scenery has mostly been checked by eye. A fake speaker tests that Mute stops every sound, and
that each thunder stops the last. The real output was measured by hand, but nobody has heard it.

## The code

| In site/src | What it has |
|-|-|
| rules/ | The game, with no vars or views. A search proposes words, and `Storm` puts rods under them. |
| play.stet | The state, and each move that a player can make. |
| saving.stet | The save in the browser's storage, and going on when it fails or is damaged. |
| sky/ | The canvas. picture.stet draws one frame, from back to front. |
| panel/ | The keyboard, the lists and the dialogs. |

The first season is worked out from the word list and the bends. The second's words and balloons are
written out in rules/second_season.stet. A change to the list or the bends can spoil either season.
Players' saved games and links rely on them, so if a change fails the test of the published storms,
undo it, and leave the record alone. No word may leave the list either, since a saved game could have
it. rules/words.tests checks that, and says how to add one.

It uses Stet's look, icons, dialog and toasts. The warnings of a damaged save and a failed one aren't
toasts, since they have to stay until a move is saved, and then go. The page leaves four parts that
might have fitted:

- **combobox,** since its list would cover the keys, and Enter has to play the word, not pick one.
- **shortcuts,** since the only keys are those that type a word.
- **tabs,** since the picker shows both seasons at once.
- **extra/undo,** since any word can be removed or played again at any time.
