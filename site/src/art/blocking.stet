// Where each creature stands during a scene, and what it does there.
import ../rules/anatomy { Socket }
import ../rules/cast { Who }
import ../rules/dreams { Pennant }
import ../rules/happening { Happening, Trade, Work }
import ../rules/limb { Name, rank_of }
import ../rules/yard { Yard }
import ./figure { Pose }
import ./ground { Spot }
import ./look { look_of, side_of }

pub type Beat = gathering | acting | leaving

pub data Scene { moment: Size, happening: Happening, beat: Beat }

pub data Part { spot: Spot, pose: Pose = :resting }

// Two friends who meet on the rug stand this far apart.
const rug_gap = 190.0

const baby_scale = 0.62

pub fn part_of(yard: Yard, who: Who, scene: Scene?) -> Part {
  var part = grown_part(yard, who, scene)
  if yard.is_baby(who) {
    part.spot.scale *= baby_scale

    // The rules go by limbs and not by size, so a baby jumps for the berries.
    if part.pose == :reaching { part.spot = part.spot.moved(0.0, -45.0) }
  }

  part
}

// This includes the walk there and back.
pub fn is_away(yard: Yard, who: Who, scene: Scene?) -> Bool {
  playing = scene else return false
  acted_part(yard, who, playing.happening) is some(part) and part.spot != ground.home(who)
}

fn grown_part(yard: Yard, who: Who, scene: Scene?) -> Part {
  home = ground.home(who)
  playing = scene else return Part { spot: home }
  part = acted_part(yard, who, playing.happening) else return Part { spot: home }
  match playing.beat {
    :gathering => Part { spot: on_the_ground(part, playing.happening), pose: :walking }
    :acting => part
    :leaving => Part { spot: home, pose: :walking }
  }
}

fn on_the_ground(part: Part, happening: Happening) -> Spot {
  // A dreamer walks there at its own size, and grows once the dream begins.
  if happening is :dreamed(_) { return Spot { x: part.spot.x, y: ground.rug.y } }
  if part.pose is :working(_, :climb) { ground.tree } else { part.spot }
}

fn acted_part(yard: Yard, who: Who, happening: Happening) -> Part? {
  match happening {
    :ate(eater) if eater == who => Part { spot: ground.bush.moved(-15.0, 2.0), pose: :reaching }
    :worked(work) if work.who == who => working_part(yard, work)
    :traded(trade) if who == trade.speaker or who == trade.listener =>
      trading_part(yard, who, trade)
    :dreamed(pennant) if pennant.dream.who == who => dreaming_part(yard, pennant)
    :shifted(shift) if shift.who == who => Part {
      spot: ground.rug.moved(0.0, 4.0),
      pose: :juggling(shift.from, shift.to),
    }
    :budded(parent, _) if parent == who => Part { spot: ground.rug.moved(-50.0, 4.0) }
    :budded(_, baby) if baby == who => Part { spot: ground.rug.moved(95.0, 8.0), pose: :sprouting }
    :befell(:tripped(mover, other) | :shared(mover, other)) if mover == who => beside(other, who)
    :befell(:swayed(wearer, limb, _)) if wearer == who => stirred_part(yard, who, limb)
    else => none
  }
}

fn beside(host: Who, visitor: Who) -> Part {
  home = ground.home(host)
  Part { spot: home.moved(if ground.home(visitor).x < home.x { -115.0 } else { 115.0 }, 0.0) }
}

fn stirred_part(yard: Yard, who: Who, limb: Name) -> Part? {
  Part { spot: ground.home(who), pose: :stirred(try socket_of(yard, limb)) }
}

fn socket_of(yard: Yard, limb: Name) -> Socket? {
  yard.troupe.places[try yard.troupe.find(limb)].socket
}

// A worker stands so that its working limb is on the side of the work.
fn working_part(yard: Yard, work: Work) -> Part? {
  socket = try socket_of(yard, work.limb)
  spot = match work.chore {
    :dig => ground.patch.moved(-20.0 - 62.0 * side_of(socket), 8.0)
    :drum => ground.drum.moved(-72.0 * side_of(socket), 8.0)
    :climb => ground.tree.moved(0.0, -52.0 * F64(Int(rank_of(work.practice))))
  }

  Part { spot, pose: :working(socket, work.chore) }
}

fn dreaming_part(yard: Yard, pennant: Pennant) -> Part? {
  (socket, chore) = (try socket_of(yard, pennant.limb), pennant.dream.chore())
  spot = match chore {
    :dig => ground.dream(chore).moved(-30.0 - 100.0 * side_of(socket), 14.0)
    :drum => ground.dream(chore).moved(-135.0 * side_of(socket), 14.0)
    :climb => ground.dream(chore).moved(0.0, -130.0)
  }

  Part { spot, pose: :working(socket, chore) }
}

// The limb that a trader has just been given flies in from the socket that it left.
fn trading_part(yard: Yard, who: Who, trade: Trade) -> Part? {
  (friend, gained, lost) = if who == trade.speaker {
    (trade.listener, trade.taken, trade.given)
  } else {
    (trade.speaker, trade.given, trade.taken)
  }

  own_socket = try socket_of(yard, gained)
  friends_socket = try socket_of(yard, lost)
  (to_x, to_y) = look_of(yard, who).joint(own_socket)
  (from_x, from_y) = look_of(yard, friend).joint(friends_socket)
  spot = rug_place(who, friend)
  distance = rug_place(friend, who).x - spot.x
  Part { spot, pose: :catching(own_socket, distance + from_x - to_x, from_y - to_y) }
}

// Each takes the end of the rug that's nearer its home, so that their paths don't cross.
fn rug_place(who: Who, friend: Who) -> Spot {
  is_on_the_left = ground.home(who).x < ground.home(friend).x
  ground.rug.moved(if is_on_the_left { -rug_gap / 2.0 } else { rug_gap / 2.0 }, 4.0)
}
