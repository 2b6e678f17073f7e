// Lets the creatures get on with their lives whenever the player leaves them alone for a bit.
import storage
import ./carrying
import ./game
import ./reading
import ./shifting
import ./trading

const quiet_time = 10s

// A newcomer needs time to read the page before anything moves.
const first_quiet_time = 30s

// The yard dozes off after this many whims, so that a forgotten tab doesn't play the game through.
const most_whims = 24

live paused = storage.slot("paused", false, shows_notice: false)
pub live is_paused = @paused.value
pub live has_save_failed = @paused.has_failed

var touches = 0
var whims = 0
pub var is_dozing = false

pub fn set_paused(is_paused: Bool) { @paused.set(is_paused) }

// This goes with each save of the yard, so that the first one that works leaves nothing unsaved.
pub fn save_pause_if_failed() {
  if @has_save_failed { set_paused(@is_paused) }
}

// This listens on the window, since some widgets keep their clicks from the elements around them.
task notice_player {
  loop {
    await Window.wait_for(["pointerdown", "click", "keydown"])
    @touches += 1
    (@whims, @is_dozing) = (0, false)
  }
}

task potter {
  run while not @is_paused
    and not @is_dozing
    and not carrying.is_held
    and trading.draft is none
    and shifting.place is none
    and not reading.is_anything_open
  restart on @touches

  loop {
    await sleep(if game.yard.moment == 0 { first_quiet_time } else { quiet_time })

    // A move takes the place of a save that can't be read, so the first is left to the player.
    if not game.can_read_save() { continue }

    if @whims >= most_whims {
      @is_dozing = true
    } else if Window.is_visible() {
      game.play(:wait)
      @whims += 1
    }
  }
}
