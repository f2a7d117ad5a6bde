// Both seasons' storms, with the stars that each has earned.
import widgets/dialog
import ../play
import ../rules/season { Season }
import ./victory { Stars }

pub view StormPicker(on.close) {
  <dialog.Dialog aria-label="Choose a storm" on.close={on.close()}>
    <header class="row">
      <h2>"Choose a storm"</h2>
      <button class="end" on.click={on.close()}>"Close"</button>
    </header>
    <p class="muted">
      "In both seasons, later storms leave you less charge to spare. "
      "Each keeps its words while you're away."
    </p>
    for season in Season.all { <SeasonGrid season={season} on.choose={on.close()}/> }
  </dialog.Dialog>
}

view SeasonGrid(season: Season, on.choose) {
  <section>
    <h3>
      <span>{season.title}</span>
      <small>"{play.progress.stars_in(season)} of {3 * season.storms().size} stars"</small>
    </h3>
    <div class="season">
      for number in season.storms() {
        stars = play.progress.attempt(number).stars
        <button
          aria-label="Storm {number}, {stars.with_noun("star", "stars")}"
          aria-current={number == play.number}
          autofocus={number == play.number}
          on.click={
            play.go_to(number)
            on.choose()
          }
        >
          <b>{number}</b>
          <small><Stars count={stars}/></small>
        </button>
      }
    </div>
  </section>
}
