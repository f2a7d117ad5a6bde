// The field for a word, and the keyboard that shows how each letter bends the bolt.
import icons { Icon }
import ../play
import ../rules/path { bend, spot_after, with_arrow }
import ../rules/words

const rows: List<Text> = ["QWERTYUIOP", "ASDFGHJKL", "ZXCVBNM"]

// Typing brings the focus here, so that Enter adds the word and doesn't press some other button.
pub fn focus_field() { Window.focus("word") }

// Lets the player type without first clicking the field.
pub fn hear_key(event: KeyEvent) {
  if play.game.is_won() or event.ctrl or event.meta or event.alt { return }
  if event.key == "Escape" {
    play.retype("")
  } else if event.in_text_field {
    return
  } else if event.key == "Backspace" {
    play.erase_letter()
  } else if event.key == "Enter" and Window.find("button:focus", "").is_empty() {
    play.submit()
  } else if event.key.size == 1 and play.is_letter(event.key[0]) {
    play.type_letter(event.key)
  } else {
    return
  }

  event.prevent_default()
  focus_field()
}

pub view Keyboard() {
  <form class="typing" on.submit={play.submit()} on.click={focus_field()}>
    <div class="entry">
      // A phone's own keyboard would hide the sky, and doesn't show the bends.
      <input
        id="word"
        aria-label="Your word"
        placeholder="Type a word"
        inputmode="none"
        autocomplete="off"
        spellcheck="false"
        autofocus
        value={play.field}
        on.input={play.retype(value)}
      />
      <button type="button" on.click={play.give_hint()}>
        <Icon name={icons.lightbulb}/>"Hint"
      </button>
    </div>
    for i, row in rows key i {
      <div class="keys">
        if i == 2 {
          <button
            type="button"
            class="key broad"
            aria-label="Erase a letter"
            on.click={play.erase_letter()}
          >
            <Icon name={icons.delete}/>
          </button>
        }
        for letter in row.bytes { <Key letter={letter}/> }
        if i == 2 {
          <button class="key broad" class.ready={play.message.tone == :good}>"Enter"</button>
        }
      </div>
    }
  </form>
}

view Key(letter: u8) {
  live name = "{Char(letter)}"
  live next = "{play.typed}{@name}"
  live amount = bend(letter).abs()
  live goes_left = bend(letter) < 0
  live hits_balloon = play.balloons.has(spot_after(@next))
  live warning = if @hits_balloon { ", hits a balloon" } else { "" }

  // Tab skips these, since anyone who has a Tab key has the letters too.
  <button
    type="button"
    class="key"
    tabindex="-1"
    class.left={@goes_left}
    class.paid={play.game.bolt.segments.has(@next)}
    class.dead={not words.can_begin(@next)}
    class.blocked={@hits_balloon}
    aria-label="{@name}, {@amount} {if @goes_left { "left" } else { "right" }}{@warning}"
    on.click={play.type_letter(@name)}
  >
    <b>{@name}</b>
    <small>{with_arrow(bend(letter))}</small>
    if @hits_balloon { <span class="mark"><Icon name={icons.balloon}/></span> }
  </button>
}
