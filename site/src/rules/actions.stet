// Everything that a player can ask for.
import random { Rng }
import ./cast { Chore, Who }
import ./changes { is_budding, is_dreaming, is_lesson, is_shift, is_swap }
import ./happening { Happening, Shift }
import ./limb { Name }
import ./loan { Loan }
import ./troupe { LimbId, Terms, Troupe, Worn }
import ./whims
import ./yard { Yard, is_mood_as_told, is_unruffled, keeps_every_limb }

// An action says what the player saw, as another tab may have changed the yard since then.
pub type Action =
  | feed(Who)
  | work(Worn, Chore)
  | trade(given: Worn, taken: Worn)
  | lend(given: Worn, taken: Worn)
  | give_back(borrowed: Worn, stand_in: Worn)
  | dream(borrowed: Worn)
  | shift(Shift)
  | bud(parent: Who, wearing: List<Name>)
  | wait

// An action names a baby, limb or loan that isn't here, or a limb that isn't where it was seen.
pub data NotHere {}

// The action by which a creature buds in the limbs that it has on now.
pub fn budding(yard: Yard, parent: Who) -> Action { :bud(parent, yard.troupe.names_on(parent)) }

pub fn giving_back(yard: Yard, loan: Loan) -> Action {
  :give_back(yard.troupe.worn(loan.lent), yard.troupe.worn(loan.stand_in))
}

pub fn dreaming(yard: Yard, loan: Loan) -> Action { :dream(yard.troupe.worn(loan.lent)) }

pub fn play(edit yard: Yard, action: Action, luck: u32) {
  // An action is done whenever the rules allow it, and one that's refused changes nothing.
  claim succeeds == is_allowed(old yard, action)
  claim if fails { identical(yard, old yard) } else { yard.moment == old yard.moment + 1 }

  // It's done to the limbs that the player chose, and to no others.
  claim if succeeds { is_carried_out(action, old yard.troupe, yard.troupe) }
  claim keeps_every_limb(old yard.troupe, yard.troupe)

  // The diary agrees with the player about who ate, worked, spoke, listened or budded.
  claim if succeeds {
    yard.diary.last() is some(note) and is_as_asked(action, note.happening)
  }

  // Any mood that the diary gives is the one that its creature is left in.
  claim if succeeds { is_mood_as_told(yard) }

  // Only the player lends or lives a dream, and a loan ends only when the player gives it back, or
  // when it's the oldest and is due.
  claim if succeeds { are_loans_as_asked(action, old yard, yard) }
  claim if action is not :dream(_) { yard.pennants == old yard.pennants }

  // Only the player moves a limb about on its wearer, and that upsets nobody.
  claim if action is :shift(_) {
    is_unruffled(old yard, yard)
  } else {
    every id, was in old yard.troupe.places {
      yard.troupe.places[id] == was or yard.troupe.places[id].wearer != was.wearer
    }
  }

  // No yard that loads can make an action crash, until its clock overflows.
  claim never panics except [happening.next_moment]

  var dice = random.new(luck)
  match action {
    :feed(who) => {
      if not yard.troupe.has(who) { fail NotHere {} }
      yard.feed(who)
    }
    :bud(who, wearing) => {
      if not yard.troupe.has(who) or yard.troupe.names_on(who) != wearing { fail NotHere {} }
      yard.bud(who)
    }
    :work(limb, chore) => {
      id = id_of(yard, limb)
      yard.work(id, chore, bystander(yard, id, edit dice))
    }
    :trade(given, taken) => yard.trade(id_of(yard, given), id_of(yard, taken))
    :lend(given, taken) => yard.lend(id_of(yard, given), id_of(yard, taken))
    :give_back(borrowed, stand_in) => {
      loan = yard.borrowing(borrowed.wearer) else fail NotHere {}
      if (loan.lent, loan.stand_in) != (id_of(yard, borrowed), id_of(yard, stand_in)) {
        fail NotHere {}
      }

      yard.give_back(loan.borrower)
    }
    :dream(borrowed) => {
      if yard.borrowing(borrowed.wearer)?.lent != id_of(yard, borrowed) { fail NotHere {} }
      yard.live_dream(borrowed.wearer)
    }
    :shift(seen) => {
      (who, from, to) = (seen.who, seen.from, seen.to)
      if not yard.troupe.has(who) or yard.shift_between(who, from, to) != seen { fail NotHere {} }
      yard.shift(who, from, to)
    }
    :wait => match whims.choose(yard, edit dice) {
      :work(id, chore) => yard.work(id, chore, bystander(yard, id, edit dice))
      :trade(given, taken) => yard.trade(given, taken)
      :befall(chance) => yard.befall(chance)
      :give_back(borrower) => yard.give_back(borrower)
    }
  }
}

// One chore in four has somebody standing by.
fn bystander(yard: Yard, id: LimbId, edit dice: Rng) -> Who? {
  require id < yard.troupe.limbs.size

  others = yard.troupe.everyone().filter(who => who != yard.troupe.wearer(id))
  if dice.below(4) == 0 { dice.choice(others) } else { none }
}

fn id_of(yard: Yard, limb: Worn) -> LimbId { yard.troupe.locate(limb) else fail NotHere {} }

spec fn is_allowed(yard: Yard, action: Action) -> Bool {
  troupe = yard.troupe
  match action {
    :feed(who) => Int(who) < yard.creatures.size and yard.creatures[Int(who)].belly < 4
    :work(limb, chore) =>
      troupe.locate(limb) is some(id) and yard.refusal_to_work(id, chore) is none
    :trade(given, taken) => troupe.locate(given) is some(one)
      and troupe.locate(taken) is some(other)
      and yard.refusal_to_swap(one, other) is none
    :lend(given, taken) => troupe.locate(given) is some(one)
      and troupe.locate(taken) is some(other)
      and yard.refusal_to_lend(one, other) is none
    :give_back(borrowed, stand_in) => any loan in yard.loans {
      troupe.locate(borrowed) == loan.lent and troupe.locate(stand_in) == loan.stand_in
    }
    :dream(borrowed) => yard.refusal_to_dream(borrowed.wearer) is none
      and any loan in yard.loans { troupe.locate(borrowed) == loan.lent }
    :shift(seen) => Int(seen.who) < yard.creatures.size
      and troupe.names_on(seen.who)[Int(seen.from)] == seen.moved
      and troupe.names_on(seen.who)[Int(seen.to)] == seen.other
      and yard.refusal_to_shift(seen.who, seen.from, seen.to) is none
    :bud(who, wearing) => Int(who) < yard.creatures.size
      and troupe.names_on(who) == wearing
      and yard.refusal_to_bud(who) is none
    :wait => true
  }
}

// Left to themselves, the creatures make one trade or do one chore at most, and never bud.
spec fn is_carried_out(action: Action, was: Troupe, now: Troupe) -> Bool {
  match action {
    :feed(_) => now == was
    :work(limb, chore) => was.locate(limb) is some(id) and is_lesson(was, now, id, chore)
    :trade(given, taken) | :lend(given, taken) | :give_back(given, taken) => (
      was.locate(given),
      was.locate(taken),
    ) is (some(one), some(other)) and is_swap(was, now, one, other)
    :dream(borrowed) => was.locate(borrowed) is some(id) and is_dreaming(was, now, id)
    :shift(seen) => was.find(seen.moved) is some(moved)
      and was.find(seen.other) is some(other)
      and is_shift(was, now, moved, other)
    :bud(who, _) => is_budding(was, now, who)
    :wait => now == was
      or (any id: LimbId {
        any chore: Chore { is_lesson(was, now, id, chore) }
      })
      or (any given: LimbId {
        any taken: LimbId { is_swap(was, now, given, taken) }
      })
  }
}

spec fn are_loans_as_asked(action: Action, was: Yard, now: Yard) -> Bool {
  match action {
    :lend(given, taken) => now.loans.last() is some(loan)
      and now.loans == was.loans + [loan]
      and (loan.lender, loan.borrower, loan.moment) == (given.wearer, taken.wearer, was.moment)
      and was.troupe.locate(given) == loan.lent
      and was.troupe.locate(taken) == loan.stand_in
    :give_back(borrowed, _) =>
      now.loans == was.loans.filter(loan => loan.borrower != borrowed.wearer)
    :wait if was.loans.first() is some(oldest) and oldest.is_due(was.moment) => now.loans
        == was.loans.filter(loan => loan.borrower != oldest.borrower)
      and is_swap(was.troupe, now.troupe, oldest.lent, oldest.stand_in)
    else => now.loans == was.loans
  }
}

spec fn is_as_asked(action: Action, happening: Happening) -> Bool {
  match action {
    :feed(who) => happening == :ate(who)
    :work(limb, chore) => happening is :worked(work)
      and (work.who, work.limb, work.chore) == (limb.wearer, limb.name, chore)
    :trade(given, taken) => is_trade_of(given, taken, :for_keeps, happening)
    :lend(given, taken) => is_trade_of(given, taken, :loan, happening)
    :give_back(given, taken) => is_trade_of(given, taken, :giving_back, happening)
    :dream(borrowed) => happening is :dreamed(pennant)
      and (pennant.dream.who, pennant.limb) == (borrowed.wearer, borrowed.name)
    :shift(seen) => happening == :shifted(seen)
    :bud(who, _) => happening is :budded(parent, _) and parent == who
    :wait => true
  }
}

spec fn is_trade_of(given: Worn, taken: Worn, terms: Terms, happening: Happening) -> Bool {
  happening is :traded(trade)
    and trade.terms == terms
    and (trade.speaker, trade.given) == (given.wearer, given.name)
    and (trade.listener, trade.taken) == (taken.wearer, taken.name)
}
