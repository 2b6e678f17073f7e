// The limb that the player is dragging across the picture. Dropping it on a friend only proposes a
// trade, so the limb never leaves its wearer here.
import ./art/blocking { part_of }
import ./art/ground
import ./game
import ./rules/cast { Who }
import ./rules/limb { Name }
import ./stage
import ./trading { Draft }

// A press that moves less than this, in the picture's units, is a click and not a drag.
const least_drag = 20.0

// How close to the middle of a body a limb has to be dropped.
const drop_radius = 110.0

pub data Carried { name: Name, x: F64, y: F64 }

var grabbed: Name? = none
var start: Carried? = none
pub var carried: Carried? = none

pub live is_held = @grabbed is not none
pub live target = if @carried is some(limb) { friend_under(limb) } else { none }

pub fn grab(name: Name) {
  cancel()
  @grabbed = name
}

pub fn move(event: PointerEvent) {
  now = at_pointer(@grabbed else return, event)
  first = @start else now
  @start = first
  if @carried is not none or distance(now, first.x, first.y) >= least_drag { @carried = now }
}

// Letting go of a limb also picks it, since a touch that holds one doesn't end in a click.
pub fn drop() {
  (name, friend) = (@grabbed, @target)
  cancel()
  given = game.yard.troupe.find(name else return) else return
  game.pick_limb(given)
  listener = friend else return
  trading.open(Draft { speaker: game.yard.troupe.wearer(given), listener, given })
}

pub fn cancel() { (@grabbed, @start, @carried) = (none, none, none) }

fn at_pointer(name: Name, event: PointerEvent) -> Carried {
  scale = ground.width / event.width
  Carried { name, x: event.x * scale, y: event.y * scale }
}

fn distance(limb: Carried, x: F64, y: F64) -> F64 { (limb.x - x).hypot(limb.y - y) }

fn distance_to(limb: Carried, who: Who) -> F64 {
  spot = part_of(game.yard, who, stage.scene).spot
  distance(limb, spot.x, spot.y - 80.0 * spot.scale)
}

fn friend_under(limb: Carried) -> Who? {
  troupe = game.yard.troupe
  nearest = try troupe.everyone().min_by(who => distance_to(limb, who))
  is_own = nearest == troupe.wearer(try troupe.find(limb.name))
  if is_own or distance_to(limb, nearest) > drop_radius { none } else { nearest }
}
