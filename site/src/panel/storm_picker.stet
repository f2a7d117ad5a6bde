// The season's storms, with the stars that each has earned.
import widgets/dialog
import ../play
import ../rules/season { storm_count }
import ./victory { Stars }

pub view StormPicker(on.close) {
  <dialog.Dialog aria-label="Choose a storm" on.close={on.close()}>
    <header class="row">
      <h2>"Choose a storm"</h2>
      <button class="end" on.click={on.close()}>"Close"</button>
    </header>
    <p class="muted">
      "Later storms leave you less charge to spare. Each keeps its words while you're away."
    </p>
    <div class="season">
      for number in 1..=storm_count {
        stars = play.progress.attempt(number).stars
        <button
          aria-label="Storm {number}, {stars.with_noun("star", "stars")}"
          aria-current={number == play.number}
          autofocus={number == play.number}
          on.click={
            play.go_to(number)
            on.close()
          }
        >
          <b>{number}</b>
          <small><Stars count={stars}/></small>
        </button>
      }
    </div>
  </dialog.Dialog>
}
