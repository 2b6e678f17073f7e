// The limb that the player is dragging across the picture. Dropping it on a friend only proposes a
// trade, so the limb never leaves its wearer here.
import browser
import ./art/blocking { part_of }
import ./art/ground
import ./game
import ./picking
import ./rules/cast { Who }
import ./rules/limb { Name }
import ./stage
import ./trading { Draft }

// A press that moves less than this, in the picture's units, is a click and not a drag.
const least_drag = 20.0

// A finger can slip by this many of the screen's pixels as it taps, however small the picture is.
const finger_slip = 10.0

// How close to the middle of a body a limb has to be dropped.
const drop_radius = 110.0

pub data Carried { name: Name, x: F64, y: F64 }

// The press that took hold of a limb. Any other finger on the screen is ignored until it ends.
data Grip { name: Name, pointer: Int, client_x: F64, client_y: F64 }

var grip: Grip? = none
pub var carried: Carried? = none

pub live is_held = @grip is not none
pub live target = if @carried is some(limb) { friend_under(limb) } else { none }

pub fn grab(name: Name, event: PointerEvent) {
  if @grip is some(other) and other.pointer != event.id { return }
  @grip = Grip { name, pointer: event.id, client_x: event.client_x, client_y: event.client_y }
  @carried = none
}

pub fn move(event: PointerEvent) {
  held = grip_of(event) else return
  scale = ground.width / event.width
  pixels = (event.client_x - held.client_x).hypot(event.client_y - held.client_y)
  is_drag = pixels * scale >= least_drag and (not event.touch or pixels >= finger_slip)
  if @carried is not none or is_drag {
    @carried = Carried { name: held.name, x: event.x * scale, y: event.y * scale }
  }
}

// Letting go of a limb also picks it, since a touch that holds one doesn't end in a click.
pub fn drop(event: PointerEvent) {
  held = grip_of(event) else return
  friend = @target
  cancel()
  given = game.yard.troupe.find(held.name) else return
  picking.pick_limb(given)
  listener = friend else return
  trading.open(Draft { speaker: game.yard.troupe.wearer(given), listener, given })
}

// The picture doesn't hear every press end. The limb's wearer may have gone, or a menu may have
// taken the release.
task let_go_with_pointer {
  run while @is_held

  window.on_pointerup(event => let_go_if_up(event))
  window.on_pointercancel(event => let_go_if_up(event))
  window.on_pointermove(event => let_go_if_up(event))
}

fn let_go_if_up(event: browser.PointerEvent) {
  if @grip?.pointer == event.pointer_id and event.buttons == 0 { cancel() }
}

pub fn cancel() { (@grip, @carried) = (none, none) }

fn grip_of(event: PointerEvent) -> Grip? {
  if @grip?.pointer == event.id { @grip } else { none }
}

fn distance_to(limb: Carried, who: Who) -> F64 {
  spot = part_of(game.yard, who, stage.scene).spot
  (limb.x - spot.x).hypot(limb.y - (spot.y - 80.0 * spot.scale))
}

fn friend_under(limb: Carried) -> Who? {
  troupe = game.yard.troupe
  nearest = try troupe.everyone().min_by(who => distance_to(limb, who))
  is_own = nearest == troupe.wearer(try troupe.find(limb.name))
  if is_own or distance_to(limb, nearest) > drop_radius { none } else { nearest }
}
