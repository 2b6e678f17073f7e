// Lets the creatures get on with their lives whenever the player leaves them alone for a bit.
import ./carrying
import ./game
import ./reading
import ./saving
import ./shifting
import ./trading

const quiet_time = 10s

// A newcomer needs time to read the page before anything moves.
const first_quiet_time = 30s

// The yard dozes off after this many whims, so that a forgotten tab doesn't play the game through.
const most_whims = 24

var touches = 0
var whims = 0
pub var is_dozing = false

// This listens on the window, since some widgets keep their clicks from the elements around them.
task notice_player {
  loop {
    await Window.wait_for(["pointerdown", "click", "keydown"])
    @touches += 1
    (@whims, @is_dozing) = (0, false)
  }
}

task potter {
  run while not saving.is_paused
    and not @is_dozing
    and not carrying.is_held
    and trading.draft is none
    and shifting.place is none
    and not reading.is_anything_open
  restart on @touches

  loop {
    await sleep(if game.yard.moment == 0 { first_quiet_time } else { quiet_time })

    // An action takes the place of a save that can't be read, so the first is left to the player.
    saving.catch_up()
    if saving.is_unreadable { continue }

    if @whims >= most_whims {
      @is_dozing = true
    } else if Window.is_visible() {
      game.play(:wait)
      @whims += 1
    }
  }
}
