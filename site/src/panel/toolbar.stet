// The title and the buttons that lie over the clouds.
import icons { Icon }
import ../play
import ./help { Help }
import ./storm_picker { StormPicker }

pub view Toolbar() {
  var is_picking = false
  var is_helping = false

  <header>
    <h1>"Forked Word Lightning"</h1>
    <button class="ghost" on.click={@is_picking = true}>
      "Storm {play.number}"<Icon name={icons.chevron_down}/>
    </button>
    <button
      class="ghost icon"
      aria-label="Mute"
      aria-pressed={play.is_muted}
      on.click={play.toggle_mute()}
    >
      <Icon name={if play.is_muted { icons.volume_x } else { icons.volume_2 }}/>
    </button>
    <button class="ghost icon" aria-label="How to play" on.click={@is_helping = true}>
      <Icon name={icons.circle_question_mark}/>
    </button>
  </header>
  if @is_helping { <Help on.close={@is_helping = false}/> }
  if @is_picking { <StormPicker on.close={@is_picking = false}/> }
}
