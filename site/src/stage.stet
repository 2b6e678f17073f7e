// Acts out each happening in the picture. The yard has been changed and saved by then, so a scene
// that's cut short loses nothing.
import ./art/blocking { Beat, Scene }
import ./game
import ./rules/happening { Happening }
import ./rules/yard { Yard }
import ./sound

// This is the time that stage.css gives a creature to walk anywhere.
const walking_time = 900ms
const acting_time = 2200ms
const dreaming_time = 5s

pub var scene: Scene? = none
var before: Yard? = none

// While the actors walk to their places, the picture shows the yard as it was.
pub live yard = @before else game.yard

pub action perform(was: Yard, happening: Happening) {
  restart if running

  if not is_in_place(happening) {
    @before = was
    await play_beat(was, happening, :gathering, walking_time)
  }

  @before = none
  sound.accompany(happening)
  time = if happening is :dreamed(_) { dreaming_time } else { acting_time }
  await play_beat(was, happening, :acting, time)
  await play_beat(was, happening, :leaving, walking_time)
  @scene = none
}

fn play_beat(was: Yard, happening: Happening, beat: Beat, time: Duration) {
  @scene = Scene { moment: was.moment, happening, beat }
  await sleep(time)
}

// A creature that's asked to do the same chore again carries straight on.
fn is_in_place(next: Happening) -> Bool {
  @scene is some(Scene { happening: :worked(last), beat: :acting, .. })
    and next is :worked(work)
    and (last.who, last.chore) == (work.who, work.chore)
}

pub fn clear() {
  perform.stop()
  (@scene, @before) = (none, none)
}
