import widgets/toasts
import ./panel/keyboard { Keyboard, hear_key }
import ./panel/meter { Meter }
import ./panel/rod_list { RodList }
import ./panel/toolbar { Toolbar }
import ./panel/victory { Victory }
import ./panel/word_list { WordList }
import ./play
import ./sky/scene { Sky }
import ./sound { Speaker, WebAudio }

with Speaker = WebAudio {}

view Page() {
  <main class="game dark" on.keydown={hear_key(event)}>
    <div class="stage">
      <Sky/>
      <Toolbar/>
      <Warnings/>
    </div>
    <div class="panel">
      <Meter/>
      <RodList/>
      if play.game.is_won() {
        <Victory/>
      } else {
        <WordList/>
        <p class="message {play.message.tone.name}" role="status">{play.message.text}</p>
        <Keyboard/>
      }
    </div>
    <toasts.ToastList/>
  </main>
}

view Warnings() {
  <div class="warnings">
    if play.damage is some(damage) {
      <p role="alert">
        match damage {
          :partial => "Some of your saved progress couldn't be read."
          :total => "Your saved progress couldn't be read at all."
        }
      </p>
    }
    if play.has_failed_to_save {
      <p role="alert">"Your changes couldn't be saved on this device."</p>
    }
  </div>
}
