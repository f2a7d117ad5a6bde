// What takes the keyboard's place once every rod is reached.
import browser
import widgets/toasts
import ../play
import ../rules/score { rate }
import ../rules/season { StormNumber }

// What the win took, such as "14 charge and 2 hints".
live price = match play.progress.attempt(play.number).hints {
  0 => "{play.game.bolt.spent()} charge"
  hints => "{play.game.bolt.spent()} charge and {hints.with_noun("hint", "hints")}"
}

// A win rearranges the panel, so all of its buttons wait a moment. Otherwise a second tap on Enter
// would land on one and skip the flash.
pub var is_ready = false

task get_ready {
  restart on play.game.is_won()

  @is_ready = false
  if not play.game.is_won() { return }
  await sleep(800ms)
  @is_ready = true
}

pub view Victory() {
  live least = play.game.storm.answer.spent()
  live rating = rate(play.game.bolt.spent() - @least)

  <section
    class="victory"
    class.ready={@is_ready}
    aria-label={@rating.title}
    tabindex="-1"
    autofocus
  >
    <Stars count={@rating.stars}/>
    <h2>{@rating.title}</h2>
    if @rating == :perfect {
      <p>"You spent {@price}, and no words in the list can do it for less."</p>
    } else {
      <p>
        "You spent {@price}. It can be done for {@least}, so remove a word if you'd like to try."
      </p>
    }
    <div class="row">
      <button disabled={not @is_ready} on.click={play.flash_again()}>"Flash again"</button>
      <button disabled={not @is_ready} on.click={copy_result(@rating.stars)}>"Copy result"</button>
      if StormNumber.of(play.number + 1) is some(next) {
        <button class="primary" disabled={not @is_ready} on.click={play.go_to(next)}>
          "Next storm"
        </button>
      }
    </div>
  </section>
}

// It leaves out the words, so that a friend can try the same storm.
action copy_result(stars: Int) {
  skip if running

  link = "{window.location.origin}{window.location.pathname}?storm={play.number}"
  boast = "Forked Word Lightning, storm {play.number}: {"★".repeat(stars)} for {@price}"
  if await Clipboard.write("{boast}\n{link}") {
    toasts.show("Copied, with a link to this storm.", kind: :success)
  } else {
    toasts.show("This browser wouldn't copy it.", kind: :error)
  }
}

pub view Stars(count: Int) {
  <span class="stars" role="img" aria-label="{count} of 3 stars">
    {"★".repeat(count)}<span class="unearned">{"☆".repeat(3 - count)}</span>
  </span>
}
