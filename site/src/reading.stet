// What the player is reading, which may be a limb's biography or the guide.
import ./game
import ./rules/limb { Name }
import ./rules/troupe { LimbId }

var opened: Name? = none

// This is none for a copy that's gone, if another tab has started a new yard.
pub live limb_id: LimbId? = if @opened is some(name) { game.yard.troupe.find(name) } else { none }

// Otherwise the biography would open again by itself, when a new copy took the missing one's name.
task forget_missing_limb {
  run while @opened is not none and @limb_id is none

  close()
}

pub var is_guide_open = false

pub live is_anything_open = @is_guide_open or @limb_id is not none

pub fn show_guide(is_open: Bool) { @is_guide_open = is_open }

pub fn open(name: Name) { @opened = name }

pub fn close() { @opened = none }

// Goes to the limb that's `step` further on, and round again after the last.
pub fn turn(step: Int) {
  limbs = game.yard.troupe.limbs
  open(limbs[((@limb_id else return) + step).floor_mod(limbs.size)].name)
}
