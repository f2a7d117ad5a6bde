// A row for each rod, and then one for each word that no rod needs.
import icons { Icon }
import ../play
import ../rules/path { with_arrow }
import ../rules/rods { Rod, stray_words }
import ./keyboard { focus_field }
import ./victory
import ./wheel { roll_list }

pub view RodList() {
  live strays = stray_words(play.game)

  <div class="rods">
    <ul aria-label="Rods">
      for rod in play.rods {
        <li class="rod" class.struck={rod.word is not none} class.open={play.open_rods.has(rod)}>
          <span class="tower">{rod.tower.title}</span>
          if rod.word is some(word) { <PlayedWord word={word}/> } else { <Aim rod={rod}/> }
        </li>
      }
    </ul>
    if not @strays.is_empty() {
      <ul class="strays" aria-label="Stray words" on.wheel={roll_list(event)}>
        for word in @strays {
          <li class="stray"><span class="tower">"Stray"</span><PlayedWord word={word}/></li>
        }
      </ul>
    }
  </div>
}

// A blank for each letter that a rod needs, and how far the bolt has yet to go.
view Aim(rod: Rod) {
  live shown = if play.open_rods.has(rod) { play.typed } else { "" }

  <span class="tiles" aria-hidden="true">
    for i in 0..rod.spot.row {
      <b>
        if i < @shown.size { "{Char(@shown[i])}" }
      </b>
    }
  </span>
  <small class="aim">
    if not play.is_stopped and rod.offset_from(play.typed) is some(offset) {
      if offset.row == 0 {
        "on the tip"
      } else {
        <span class.left={offset.column < 0}>{with_arrow(offset.column)}</span>
        " in {offset.row}"
      }
    }
  </small>
}

view PlayedWord(word: Str) {
  live refund = play.game.bolt.refund_for(word)

  // The second half of a double click would land on whichever word takes this one's place.
  fn remove(event: PointerEvent) {
    if event.click_count > 1 { return }
    focus_field()
    play.take_back(word)
  }

  <button
    class="plain tiles"
    aria-label="Retype {word}"
    disabled={play.game.is_won()}
    on.click={
      play.retype(word)
      focus_field()
    }
  >
    for i in 0..word.size {
      <b class={if i < word.size - @refund { "shared" } else { "own" }}>
        "{Char(word[i])}"
      </b>
    }
  </button>
  <button
    class="ghost small remove"
    aria-label="Remove {word}"
    disabled={play.game.is_won() and not victory.is_ready}
    on.click={remove(event)}
  >
    "+{@refund}"<Icon name={icons.x}/>
  </button>
}
