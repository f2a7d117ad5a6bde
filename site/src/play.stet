// The game that's being played, and all that the player can do to it.
import router
import ./rules/advice { Advice }
import ./rules/balloons { is_blocked, leader_of }
import ./rules/game { Game }
import ./rules/hint { next_hint }
import ./rules/rods { rods_of, rods_open_to }
import ./rules/season { Puzzle, StormNumber }
import ./saving { browser_save }
import ./sound { Sound, Speaker }

// This is more than any word has, so that a longer word isn't quietly cut down to a listed one.
const most_letters = 10

live saved = browser_save(on.outside_change: @reply = none)
pub live progress = @saved.progress
pub live damage = @saved.damage
pub live has_failed_to_save = @saved.has_failed
pub live is_muted = @saved.is_muted

pub var number: StormNumber = number_in_address() else @progress.latest
live puzzle = Puzzle(@number)
pub live game = Game.after(@puzzle.storm, @progress.attempt(@number).words)
pub live balloons = @puzzle.storm.balloons
pub live rods = rods_of(@game)

// The field keeps its letters in the case that they were typed in, so that its caret stays put.
pub var field = ""
pub live typed = if @game.is_won() { "" } else { @field.upper_ascii() }
pub live open_rods = rods_open_to(@game, @typed)
pub live leader = leader_of(@typed, @balloons)
pub live is_stopped = is_blocked(@leader, @balloons)

// The answer to the latest move, which shows until the player types again.
var reply: Advice? = none

// How many times the player has asked to see the flash again.
pub var encores = 0

live next_step = advice.between_words(@game, @number)

pub live message = if @reply is some(reply) {
  reply
} else if @typed.is_empty() {
  @next_step
} else {
  advice.on_typing(@game, @typed)
}

fn number_in_address() -> StormNumber? { StormNumber.of(try router.query("storm")?.to_int()) }

pub fn go_to(chosen: StormNumber) {
  @number = chosen
  @field = ""
  @reply = none
  @saved.change(it => it.latest = chosen)
  router.replace("?storm={chosen}")
}

// Says what a move did, and what to do next.
fn report_move(receipt: Str) {
  @reply = Advice { text: "{receipt} {@next_step.text}", tone: @next_step.tone }
}

pub fn is_letter(byte: u8) -> Bool { byte is 'a'..='z' | 'A'..='Z' }

pub fn retype(text: Str) {
  if @game.is_won() { return }
  @field = text.bytes.filter(byte => is_letter(byte)).utf8_lossy().first_bytes(most_letters)
  @reply = none
  make_sound(:letters(@typed))
}

pub fn type_letter(letter: Str) { retype("{@field}{letter}") }

pub fn erase_letter() { retype(copy @field.first_bytes(max(@field.size - 1, 0))) }

pub fn submit() {
  word = copy @typed
  if word.is_empty() { return }
  current = @puzzle
  seen = copy @game.bolt.words
  if @saved.change(it => it.add_or_swap(current, word, seen)) is some(receipt) {
    @field = ""
    report_move(match receipt {
      :added(cost) => "Added {word} for {cost} charge."
      :swapped(swap) => "Swapped {swap.replaced} for {word}: {swap.refund} back, {swap.cost} paid."
    })

    make_sound(if @game.is_won() { :thunder } else { :crackle })
  } else {
    @reply = advice.on_refused(@game, word)
  }
}

pub fn take_back(word: Str) {
  current = @puzzle
  refund = @saved.change(it => it.take_back(current, word))
  report_move("Removed {word}, and got {refund} charge back.")
}

// A hint is counted only if it tells the player something new.
pub fn give_hint() {
  match next_hint(@game, @typed) else return {
    :type_letters(letters) => {
      is_news = letters != @typed
      retype(letters)
      if is_news { count_hint() }
    }
    :remove(word) => {
      told = Advice { text: "Try removing {word}." }
      if @reply != told { count_hint() }
      @reply = told
    }
  }
}

fn count_hint() {
  current = @number
  @saved.change(it => it.count_hint(current))
}

pub fn flash_again() {
  @encores += 1
  make_sound(:thunder)
}

pub fn toggle_mute() { @saved.toggle_mute() }

// Another tab can mute this one too.
task fall_silent {
  run while @is_muted

  Speaker.silence()
}

fn make_sound(wanted: Sound) {
  if @is_muted { return }

  // Thunder lasts for seconds, and would get louder with each one on top.
  if wanted == :thunder { Speaker.silence() }
  Speaker.play(wanted)
}
