// Everything that a player can ask for.
import random { Rng }
import ./cast { Chore, Who }
import ./changes { is_budding, is_lesson, is_swap }
import ./troupe { LimbId, Troupe }
import ./whims
import ./yard { Yard, keeps_every_limb }

pub type Move =
  | feed(Who)
  | work(LimbId, Chore)
  | trade(given: LimbId, taken: LimbId)
  | bud(Who)
  | wait

// The move names a baby or a limb that isn't here, as when another tab has started a new yard.
pub data NotHere {}

pub fn play(edit yard: Yard, move: Move, luck: u32) {
  // A move is made whenever the rules allow it, and one that's refused changes nothing.
  claim succeeds == is_allowed(old yard, move)
  claim if fails { identical(yard, old yard) } else { yard.moment == old yard.moment + 1 }

  // It's done to the limbs that the player chose, and to no others.
  claim if succeeds { is_carried_out(move, old yard.troupe, yard.troupe) }
  claim keeps_every_limb(old yard.troupe, yard.troupe)

  // No yard that loads can make a move crash, until its clock overflows.
  claim never panics except [Yard.record]

  if not is_all_here(yard, move) { fail NotHere {} }

  var dice = random.new(luck)
  match move {
    :feed(who) => yard.feed(who)
    :bud(who) => yard.bud(who)
    :work(id, chore) => yard.work(id, chore, bystander(yard, id, edit dice))
    :trade(given, taken) => yard.trade(given, taken)
    :wait => match whims.choose(yard, edit dice) {
      :work(id, chore) => yard.work(id, chore, bystander(yard, id, edit dice))
      :trade(given, taken) => yard.trade(given, taken)
      :befall(chance) => yard.befall(chance)
    }
  }
}

// One chore in four has somebody standing by.
fn bystander(yard: Yard, id: LimbId, edit dice: Rng) -> Who? {
  require id < yard.troupe.limbs.size

  others = yard.troupe.everyone().filter(who => who != yard.troupe.wearer(id))
  if dice.below(4) == 0 { dice.choice(others) } else { none }
}

fn is_all_here(yard: Yard, move: Move) -> Bool {
  match move {
    :feed(who) | :bud(who) => yard.troupe.has(who)
    :wait => true
    :work(id, _) => id < yard.troupe.limbs.size
    :trade(given, taken) => max(given, taken) < yard.troupe.limbs.size
  }
}

spec fn is_allowed(yard: Yard, move: Move) -> Bool {
  count = yard.troupe.limbs.size
  match move {
    :feed(who) => Int(who) < yard.creatures.size and yard.creatures[Int(who)].belly < 4
    :work(id, chore) => id < count and yard.excuse(id, chore) is none
    :trade(given, taken) =>
      given < count and taken < count and yard.troupe.objection(given, taken) is none
    :bud(who) => Int(who) < yard.creatures.size and yard.bar_to_budding(who) is none
    :wait => true
  }
}

// Left to themselves, the creatures make one trade or do one chore at most, and never bud.
spec fn is_carried_out(move: Move, was: Troupe, now: Troupe) -> Bool {
  match move {
    :feed(_) => now == was
    :work(id, chore) => is_lesson(was, now, id, chore)
    :trade(given, taken) => is_swap(was, now, given, taken)
    :bud(who) => is_budding(was, now, who)
    :wait => now == was
      or (any id: LimbId {
        any chore: Chore { is_lesson(was, now, id, chore) }
      })
      or (any given: LimbId {
        any taken: LimbId { is_swap(was, now, given, taken) }
      })
  }
}
