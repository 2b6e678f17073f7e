// What the rules' tests share.
import ./cast { Pattern }
import ./troupe { LimbId }
import ./yard { Yard }

// The founders' limbs are numbered in the order of their patterns.
pub fn id(pattern: Pattern) -> LimbId { Int(pattern) }

// Everyone's hearts, in the order of Who's cases.
pub fn hearts(yard: Yard) -> List<Int> { yard.creatures.map(creature => Int(creature.hearts)) }
