// Draws a whole creature in the limbs that it wears, standing on the origin.
import math
import ../rules/anatomy { Socket }
import ../rules/cast { Mood }
import ../rules/troupe { LimbId }
import ./bodies { Body }
import ./limbs { LimbShape, drawn_length }
import ./look { Look, side_of }

pub type Pose = resting | reaching

// An arm shows its own mood by how high it's held, in degrees from hanging straight down.
table arm_lift(mood: Mood) -> F64 {
  :cheery => 122.0
  :calm   => 55.0
  :grumpy => 84.0
  :glum   => 22.0
}

fn lift_of(look: Look, socket: Socket, pose: Pose) -> F64 {
  limb = look.limbs[Int(socket)]
  if pose == :reaching and look.picking_arm() == socket { return 174.0 }
  if socket.is_arm { return arm_lift(limb.mood) }

  // A leg that's too long to hang from these hips sticks out, so that it stays above the ground.
  length = drawn_length(limb.name.pattern.kind.length)
  min(look.hip_height() / length, 1.0).acos() * 180.0 / math.pi
}

pub view Figure(look: Look, pose: Pose = :resting, on.limb: LimbId) {
  <g class="figure" class.reaching={pose == :reaching} data-who={look.who.name}>
    <ellipse class="shadow" rx="46" ry="8"/>
    <g class="upright">
      <g transform="translate(0 {-look.hip_height()})">
        <Body who={look.who} creature={look.creature}/>
      </g>
      for socket in Socket.all {
        limb = look.limbs[Int(socket)]
        (x, y) = look.joint(socket)
        <g
          class="limb feels-{limb.mood.name}"
          class.arm={socket.is_arm}
          role="presentation"
          on.click={on.limb(limb.id)}
          data-limb={limb.name.title()}
          transform="translate({x} {y}) scale({side_of(socket)} 1)"
        >
          <g class="lift" style.rotate="{-lift_of(look, socket, pose)}deg">
            <g class="fidget"><LimbShape name={limb.name}/></g>
          </g>
        </g>
      }
    </g>
  </g>
}
