# Forked Word Lightning

A word puzzle on a canvas. A storm hangs over five lightning rods, and the words that you type grow
into one forked bolt. Reach every rod before your charge runs out, and the whole bolt strikes.

It's written in Stet, whose pages are experimental. It has only been tried in Chromium.

    stet run --watch    # serves it at http://127.0.0.1:8080, with Node 22.15 or later
    stet prove          # proves the claims
    stet test           # runs the tests, of which the page's need Chromium
    stet release        # writes the site to site/dist

## How to play

- **Type a word and press Enter.** Each letter drops the bolt by a row, and bends it by the amount on
  its key. The list has about 5,000 words of 4 to 6 letters, and leaves out most plurals.
- **End it on the tip of a rod.** Passing through isn't enough. A rod glows for as long as your
  letters can lead to it, and typing is free. A word that misses can be played, and still costs.
- **Share trunks.** STORM costs 5, and STORK then costs 1. Click a letter of the bolt to fork from
  there, or remove a word to get its own letters back.
- **Spend less for more stars.** The cheapest bolt earns three, and one within 2 of it earns two.
  Hints cost no stars, but your result says how many you took.

There are 100 storms, which leave less and less charge to spare. `?storm=12` links to one. Your
browser keeps each one's words and stars. If your device asks for less motion, nothing flashes.

## The rules that it keeps

These are **proved**, for every call that returns. The files are in site/src/rules.

| Rule | Where |
|-|-|
| The charge spent is the number of distinct beginnings of the bolt's words. | `Bolt` |
| Each of a storm's five rods stands where a listed word ends, and the charge covers those words together. Playing them wins. | `Storm`, `every_storm_can_be_won` |
| Removing a word removes only that word. Every other keeps its whole path, and its rod. | `Bolt.remove`, `Game.take_back` |
| A game has only listed words, and never spends more than its charge. | `Game` |
| A game is won exactly when a word ends on every rod. | `Game.is_won` |
| A letter moves the bolt down one row, and sideways by its own bend, whatever came before it. | `a_letter_moves_by_its_bend` |
| Rebuilding a game from its words, as the page does after each move, loses none of them. | `replaying_loses_no_word` |
| Recording a move never takes away a star. | `Progress.record` |

These are **only tested**:

- That each of the 100 storms gets made, and that its three-star bolt really is the cheapest. The
  search is compared with one that tries every choice, in ten cases.
- That following the hints wins from any position, and the warning that a bolt can't be finished.
- All that the page shows and does: the bends on the keys, the meter, the refunds, the messages,
  which rods glow, where the bolt is drawn, the flash, saving, two tabs at once and a phone's layout.

The scenery has mostly been checked by eye. The sounds run in the tests, but nobody has heard them.

## The code

| In site/src | What it has |
|-|-|
| rules/ | The game, with no vars or views. A search proposes words, and `Storm` puts rods under them. |
| play.stet | The state, and each move that a player can make. |
| sky/ | The canvas. picture.stet draws one frame, from back to front. |
| panel/ | The keyboard, the lists and the dialogs. |

The storms are worked out from the word list and the bends, so a change to either changes them.
Saved words that no longer fit are then left out.

It uses Stet's look, icons, dialog and toasts. It leaves three parts that might have fitted:

- **combobox,** since its list would cover the keys, and Enter has to play the word, not pick one.
- **shortcuts,** since the only keys are those that type a word.
- **extra/undo,** since any word can be removed or played again at any time.
