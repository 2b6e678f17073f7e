// Draws a whole creature in the limbs that it wears, standing on the origin.
import math
import ../rules/anatomy { Socket }
import ../rules/cast { Mood, Who }
import ../rules/limb { Limb }
import ../rules/troupe { LimbId }
import ../rules/yard { Yard }
import ./bodies { Body }
import ./limbs { LimbShape, drawn_length }

const shoulder_height = 40.0
const hip_width = 17.0

pub fn hip_height(yard: Yard, who: Who) -> F64 {
  drawn_length(anatomy.best_leg(yard.troupe.build(who)))
}

fn side_of(socket: Socket) -> F64 {
  if socket is :left_arm | :left_leg { -1.0 } else { 1.0 }
}

// Where a socket is, measured from the ground between the creature's feet.
pub fn joint(yard: Yard, who: Who, socket: Socket) -> (F64, F64) {
  hips = hip_height(yard, who)
  if not socket.is_arm { return (side_of(socket) * hip_width, -hips) }
  (side_of(socket) * bodies.shoulder_width(yard.creature(who).shape), -hips - shoulder_height)
}

// An arm shows its own mood by how high it's held, in degrees from hanging straight down.
table arm_lift(mood: Mood) -> F64 {
  :cheery => 122.0
  :calm   => 55.0
  :grumpy => 84.0
  :glum   => 22.0
}

// A leg that's too long to hang from these hips sticks out, so that it stays above the ground.
fn leg_lift(limb: Limb, hips: F64) -> F64 {
  min(hips / drawn_length(limb.kind().length), 1.0).acos() * 180.0 / math.pi
}

pub view Figure(yard: Yard, who: Who, on.limb: LimbId) {
  live hips = hip_height(yard, who)

  <g class="figure" data-who={who.name}>
    <ellipse class="shadow" rx="46" ry="8"/>
    <g class="upright">
      <g transform="translate(0 {-@hips})"><Body who={who} creature={yard.creature(who)}/></g>
      for socket in Socket.all {
        id = yard.troupe.outfit(who)[Int(socket)]
        limb = yard.troupe.limbs[id]
        (x, y) = joint(yard, who, socket)
        lift = if socket.is_arm { arm_lift(limb.mood()) } else { leg_lift(limb, @hips) }
        <g
          class="limb feels-{limb.mood().name}"
          class.arm={socket.is_arm}
          role="presentation"
          on.click={on.limb(id)}
          data-limb={limb.name.title()}
          transform="translate({x} {y}) scale({side_of(socket)} 1)"
        >
          <g class="lift" style.rotate="{-lift}deg">
            <g class="fidget"><LimbShape limb={limb}/></g>
          </g>
        </g>
      }
    </g>
  </g>
}
