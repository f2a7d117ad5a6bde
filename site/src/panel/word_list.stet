// The listed words that begin with what's typed, so that nobody has to guess what the list has.
import ../play
import ../rules/balloons { is_blocked }
import ../rules/words
import ./keyboard { focus_field }
import ./wheel { roll_list }

// One letter begins hundreds of words, which are too many to read.
const fewest_letters = 2

pub view WordList() {
  live found: List<Text> = words.starting_with(play.typed)

  <section class="word-list" aria-label="Words in the list">
    if play.typed.is_empty() {
      <p>
        "Words that begin alike pay for their trunk once. "
        "As you type, the rods that your letters can lead to keep glowing."
      </p>
    } else if play.typed.size < fewest_letters {
      <p>
        "{@found.size.with_noun("word begins", "words begin")} with {play.typed}. "
        "Type another letter for a list."
      </p>
    } else {
      <div class="words" key={play.typed} on.wheel={roll_list(event)}>
        for word in @found {
          hits_balloon = is_blocked(word, play.balloons)
          <button
            class="plain"
            class.blocked={hits_balloon}
            tabindex="-1"
            aria-label={
              if hits_balloon { "Try {word}, which hits a balloon" } else { "Try {word}" }
            }
            on.click={pick(word, event)}
          >
            <span>{word.first_bytes(play.typed.size)}</span>{word.strip_prefix(play.typed) else ""}
          </button>
        }
      </div>
    }
  </section>
}

// A click changes the list, so the second half of a double click would land on another word.
fn pick(word: Str, event: PointerEvent) {
  if event.click_count <= 1 { play.retype(word) }
  focus_field()
}
