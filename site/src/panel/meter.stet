// The charge, as a row of cells that empties from the right.
import ../play

pub view Meter() {
  live left = play.game.charge_left()

  // A swap's refund goes toward its cost, so only the rest comes out of what's left.
  live wanted = if play.is_stopped {
    0
  } else if play.game.swap_for(play.leader) is some(swap) {
    max(swap.cost - swap.refund, 0)
  } else {
    play.game.bolt.cost_of(play.leader)
  }

  <div class="meter" class.short={@wanted > @left}>
    <p>
      <span><strong>{@left}</strong>" charge left"</span>
      <small>"{play.game.bolt.spent()} of {play.game.storm.charge} spent"</small>
    </p>
    <div class="cells" aria-hidden="true">
      for cell in 0..play.game.storm.charge {
        <i class.full={cell < @left - @wanted} class.wanted={@left - @wanted <= cell < @left}></i>
      }
    </div>
  </div>
}
