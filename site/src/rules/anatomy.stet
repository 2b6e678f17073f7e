// What limbs there are, where they go on a body, and how high a body can reach with them.
import json { Json }

// The berries, which are the yard's only food, hang this many notches above the ground.
pub const berry_height = 4

pub type Notches = Int where 0 <= it <= 3

pub table Kind | noun: Str  | length: Notches | grips: Bool | stands: Bool {
  hand         | "hand"     | 2               | true        | false
  claw         | "claw"     | 1               | true        | false
  tentacle     | "tentacle" | 3               | true        | false
  twig         | "twig"     | 3               | true        | false
  paw          | "paw"      | 1               | true        | true
  flipper      | "flipper"  | 1               | false       | true
  hoof         | "hoof"     | 2               | false       | true
  boot         | "boot"     | 2               | false       | true
  spring       | "spring"   | 2               | false       | true
  stilt        | "stilt"    | 3               | false       | true
  wing         | "wing"     | 2               | false       | false
}

// Any limb fits any socket, though it may be of no use there.
pub table Socket | title: Str  | is_arm: Bool {
  left_arm       | "Left arm"  | true
  right_arm      | "Right arm" | true
  left_leg       | "Left leg"  | false
  right_leg      | "Right leg" | false
}

pub Socket is Json

// The kind of limb in each socket of one body, in the order of Socket's cases.
pub type Build = [Kind; 4]

pub fn Kind.as_arm(self) -> Notches {
  if @grips { @length } else { 0 }
}

pub fn Kind.as_leg(self) -> Notches {
  if @stands { @length } else { 0 }
}

pub fn best_arm(build: Build) -> Notches { max(build[0].as_arm(), build[1].as_arm()) }

pub fn best_leg(build: Build) -> Notches { max(build[2].as_leg(), build[3].as_leg()) }

pub fn reach(build: Build) -> Int { best_leg(build) + best_arm(build) }

pub fn can_reach_food(build: Build) -> Bool {
  // It takes a leg to stand on and an arm to pick with, which together are long enough.
  claim result == any arm in 0..2 {
    any leg in 2..4 {
      build[arm].grips and build[leg].stands and build[arm].length + build[leg].length >= 4
    }
  }

  reach(build) >= berry_height
}
