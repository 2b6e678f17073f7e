// The yard that's being played, and the only ways in which the page changes it.
import widgets/toasts
import ./picking
import ./rules/actions { Action }
import ./rules/limb { Name }
import ./saving
import ./stage

pub live yard = saving.latest_yard()

pub fn start_over(may_erase: Bool) {
  stage.clear()
  saving.replace_yard(may_erase)
  picking.reset()
}

// The page only offers actions that the rules allow, so a refusal means that it was out of date.
pub fn play(action: Action) {
  luck = u32(Random.below(1_000_000_000))
  was = saving.play(action, luck) catch _ {
    own_up_to_change()
    return
  }

  if @yard.diary.last() is some(note) { stage.perform(was, note.happening) }
}

// The card follows the limb to its new socket, or to its new wearer, who may have more to teach it.
pub fn play_and_follow(action: Action, limb: Name) {
  play(action)

  // A tab that was out of date may only now have learned that a new yard was started.
  if @yard.troupe.find(limb) is some(id) { picking.pick_limb(id) }
}

pub fn own_up_to_change() {
  toasts.show("The yard has just changed, so that can’t be done now.")
}
