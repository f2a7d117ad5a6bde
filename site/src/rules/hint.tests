import ./season { StormNumber, storm_numbered }
import ./words

fn first_storm(played: [Text]) -> Game { Game.after(storm_numbered(1), played) }

const all_but_mast: List<Text> = ["STARE", "STOW", "STORM", "STORK"]

expect next_hint(first_storm(["STARE", "STOW", "STORM", "STICKY"]), "") == :type_letters("STORK")
expect next_hint(first_storm(all_but_mast), "RAIN") == :type_letters("STI")
expect next_hint(first_storm(all_but_mast), "STI") == :type_letters("STIC")
expect next_hint(first_storm(all_but_mast + ["STICKY"]), "") is none

// The first storm has 5 to spare, and neither FLASH nor BREEZE is any help.
expect can_finish(first_storm(["STORM", "FLASH"]))
expect next_hint(first_storm(all_but_mast + ["BREEZE"]), "") == :remove("BREEZE")

test "following the hints wins from any position" (number: StormNumber, picks: List<u16>) {
  set_time_limit(120s)
  var game =
    Game.after(storm_numbered(number), picks.map(pick => words.all[Int(pick) % words.all.size]))
  var typed = "", could_finish = can_finish(game)
  for _ in 0..60 {
    match next_hint(game, typed) else break {
      :remove(word) => {
        expect not could_finish
        game.take_back(word)
      }
      :type_letters(letters) if letters == typed => {
        expect game.play(typed)
        could_finish = true
        typed = ""
      }
      :type_letters(letters) => typed = letters
    }
  }

  expect game.is_won()
}
