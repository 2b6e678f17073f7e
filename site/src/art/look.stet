// What a creature looks like, and where its joints are. The ground between its feet is the origin.
import ../rules/anatomy { Build, Socket }
import ../rules/cast { Mood, Who }
import ../rules/creature { Creature }
import ../rules/limb { Name, Rank }
import ../rules/troupe { LimbId }
import ../rules/yard { Yard }
import ./bodies
import ./limbs { drawn_length }

const shoulder_height = 40.0
const hip_width = 17.0

pub data LimbLook { id: LimbId, name: Name, mood: Mood, rank: Rank, lender: Who? = none }

// The limbs are in the order of the sockets.
pub data Look { who: Who, creature: Creature, limbs: List<LimbLook> }

fn limb_look(yard: Yard, id: LimbId) -> LimbLook {
  limb = yard.troupe.limbs[id]
  LimbLook {
    id,
    name: limb.name,
    mood: limb.mood(),
    rank: limb.best_rank(),
    lender: yard.lender_of(id),
  }
}

pub fn look_of(yard: Yard, who: Who) -> Look {
  limbs = yard.troupe.outfit(who).map(id => limb_look(yard, id))
  Look { who, creature: yard.creature(who), limbs }
}

// How the wearer of `given` would look with `taken` in its place, even if it wouldn't agree to
// that.
pub fn look_after(yard: Yard, given: LimbId, taken: LimbId) -> Look {
  place = yard.troupe.places[given]
  var look = look_of(yard, place.wearer)
  look.limbs[Int(place.socket)] = limb_look(yard, taken)
  look
}

pub fn Look.build(self) -> Build {
  kinds = @limbs.map(limb => limb.name.pattern.kind)
  [kinds[0], kinds[1], kinds[2], kinds[3]]
}

pub fn Look.hip_height(self) -> F64 { drawn_length(anatomy.best_leg(@build())) }

// The arm that it picks berries with, if either can grip.
pub fn Look.picking_arm(self) -> Socket? {
  build = @build()
  best = anatomy.best_arm(build)
  if best == 0 { return none }
  if build[0].as_arm() == best { Socket.left_arm } else { Socket.right_arm }
}

pub fn side_of(socket: Socket) -> F64 {
  if socket is :left_arm | :left_leg { -1.0 } else { 1.0 }
}

pub fn Look.joint(self, socket: Socket) -> (F64, F64) {
  if not socket.is_arm { return (side_of(socket) * hip_width, 0.0 - @hip_height()) }
  (side_of(socket) * bodies.shoulder_width(@creature.shape), 0.0 - @hip_height() - shoulder_height)
}

// Berries are drawn where a creature with just enough reach has the tip of its arm.
pub const berry_level = drawn_length(0) + shoulder_height + drawn_length(anatomy.berry_height)
