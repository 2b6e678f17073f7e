// Draws a whole creature in the limbs that it wears, standing on the origin.
import math
import ../rules/anatomy { Socket }
import ../rules/cast { Chore, Mood }
import ../rules/limb { Name }
import ../rules/troupe { LimbId }
import ./bodies { Body }
import ./limbs { LimbShape, drawn_length }
import ./look { Look, side_of }

// A limb that's being caught starts `right` and `down` of its socket.
pub type Pose =
  | resting
  | walking
  | reaching
  | sprouting
  | stirred(socket: Socket)
  | working(socket: Socket, chore: Chore)
  | catching(socket: Socket, right: F64, down: F64)
  | juggling(one: Socket, other: Socket)

// An arm shows its own mood by how high it's held, in degrees from hanging straight down.
table arm_lift(mood: Mood) -> F64 {
  :cheery => 122.0
  :calm   => 55.0
  :grumpy => 84.0
  :glum   => 22.0
}

table working_lift(chore: Chore, is_arm: Bool) -> F64 {
  :dig   | true  => 25.0
  :dig   | false => 50.0
  :climb | true  => 150.0
  :climb | false => 60.0
  :drum  | true  => 75.0
  :drum  | false => 100.0
}

fn lift_of(look: Look, socket: Socket, pose: Pose) -> F64 {
  limb = look.limbs[Int(socket)]
  if pose == :reaching and look.picking_arm() == socket { return 174.0 }
  if pose is :working(busy, chore) and busy == socket { return working_lift(chore, socket.is_arm) }
  if socket.is_arm { return arm_lift(limb.mood) }

  // A leg that's too long to hang from these hips sticks out, so that it stays above the ground.
  length = drawn_length(limb.name.pattern.kind.length)
  min(look.hip_height() / length, 1.0).acos() * 180.0 / math.pi
}

// How far right and down of its socket a limb starts, if it's flying there.
fn flight_of(look: Look, socket: Socket, pose: Pose) -> (F64, F64)? {
  match pose {
    :catching(caught, right, down) if caught == socket => (right, down)
    :juggling(one, other) if socket == one or socket == other => {
      (from, to) = (look.joint(if socket == one { other } else { one }), look.joint(socket))
      (from.0 - to.0, from.1 - to.1)
    }
    else => none
  }
}

pub view Figure(look: Look, pose: Pose = :resting, on.limb: LimbId, on.grab: (Name, PointerEvent)) {
  <g
    class="figure"
    class.walking={pose is :walking}
    class.reaching={pose is :reaching}
    class.sprouting={pose is :sprouting}
    class.juggling={pose is :juggling(_, _)}
    class.climb={pose is :working(_, :climb)}
    data-who={look.who.name}
  >
    <ellipse class="shadow" rx="46" ry="8"/>
    <g class="upright">
      <g transform="translate(0 {-look.hip_height()})">
        <Body who={look.who} creature={look.creature}/>
      </g>
      for socket in Socket.all {
        <WornLimb
          look={look}
          socket={socket}
          pose={pose}
          on.limb={on.limb(value)}
          on.grab={on.grab(value)}
        />
      }
    </g>
  </g>
}

view WornLimb(
  look: Look,
  socket: Socket,
  pose: Pose,
  on.limb: LimbId,
  on.grab: (Name, PointerEvent),
) {
  live limb = look.limbs[Int(socket)]
  live joint = look.joint(socket)
  live flight = flight_of(look, socket, pose)

  <g
    class="limb feels-{@limb.mood.name}"
    class.arm={socket.is_arm}
    class.at-work={pose is :working(busy, _) | :stirred(busy) and busy == socket}
    class.in-flight={@flight is not none}
    style.--from-x="{@flight?.0 else 0.0}px"
    style.--from-y="{@flight?.1 else 0.0}px"
    role="presentation"
    on.click={on.limb(@limb.id)}
    on.pointerdown={if event.button == 0 { on.grab((@limb.name, event)) }}
    // An element with both handlers keeps the pointer until it's released, so the picture goes on
    // hearing of a drag that leaves its frame.
    on.pointermove={}
    data-limb={@limb.name.title()}
    transform="translate({@joint.0} {@joint.1}) scale({side_of(socket)} 1)"
  >
    <g class="lift" style.rotate="{-lift_of(look, socket, pose)}deg">
      <g class="fidget"><LimbShape name={@limb.name} rank={@limb.rank} lender={@limb.lender}/></g>
    </g>
  </g>
}
