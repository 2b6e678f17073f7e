// A limb that's out on loan. It and its stand-in stay in each other's sockets until it's given
// back, so swapping the two again takes both home.
import json { Json }
import ./anatomy { Build, Socket, can_reach_food }
import ./cast { Who }
import ./changes { is_shift }
import ./troupe { LimbId, Troupe }

// A loan falls due once this many more things have happened.
pub const loan_length = 16

// `moment` is the one in which the limb was lent.
pub data Loan is Json { lender: Who, borrower: Who, lent: LimbId, stand_in: LimbId, moment: Size }

pub fn Loan.binds(self, who: Who) -> Bool { who == @lender or who == @borrower }

pub fn Loan.is_due(self, now: Size) -> Bool {
  // The lending itself took a moment, which isn't one of the sixteen.
  claim result == (now >= @moment + 1 + 16)

  now - @moment > loan_length
}

pub fn Loan.holds(self, id: LimbId) -> Bool { id == @lent or id == @stand_in }

// The limb that one of its two creatures wears for now, and the one that it'll get back.
pub fn Loan.limbs_of(self, who: Who) -> (LimbId, LimbId) {
  if who == @borrower { (@lent, @stand_in) } else { (@stand_in, @lent) }
}

// What the wearer of `given` would look like with `taken` in its place, and this loan given back.
pub fn Loan.build_later(self, troupe: Troupe, given: LimbId, taken: LimbId) -> Build {
  proved require can_be_given_back(troupe, self) and max(given, taken) < troupe.limbs.size
  proved require @binds(troupe.wearer(given))
  claim every socket, id in troupe.outfit(troupe.wearer(given)) {
    home = if id == @lent {
      @stand_in
    } else if id == @stand_in {
      @lent
    } else if id == given {
      taken
    } else {
      id
    }

    result[socket] == troupe.limbs[home].kind()
  }

  (worn, own) = @limbs_of(troupe.wearer(given))
  var build = troupe.build_after(given, taken)
  build[Int(troupe.places[worn].socket)] = troupe.limbs[own].kind()
  build
}

// What one of its creatures would look like after a shift, and with this loan given back.
pub fn Loan.build_shifted_later(self, troupe: Troupe, who: Who, from: Socket, to: Socket) -> Build {
  proved require can_be_given_back(troupe, self) and @binds(who)
  claim every socket in Socket.all {
    source = if socket == from { to } else if socket == to { from } else { socket }
    id = troupe.outfit(who)[Int(source)]
    result[Int(socket)] == troupe.limbs[switched(id, @lent, @stand_in)].kind()
  }

  (worn, own) = @limbs_of(who)
  var build = troupe.build_after(worn, own)
  build.swap(Int(from), Int(to))
  build
}

// Each wears the other's limb, and both would reach food in their own.
pub spec fn can_be_given_back(troupe: Troupe, loan: Loan) -> Bool {
  max(loan.lent, loan.stand_in) < troupe.limbs.size
    and troupe.places[loan.lent].wearer == loan.borrower
    and troupe.places[loan.stand_in].wearer == loan.lender
    and troupe.refusal_to_swap(loan.lent, loan.stand_in) is none
}

// Every socket holds what it did, except that `given` and `taken` have changed places.
spec fn is_rearranged(was: Troupe, now: Troupe, given: LimbId, taken: LimbId) -> Bool {
  max(given, taken) < was.limbs.size
    and now.limbs.size == was.limbs.size
    and now.outfits.size == was.outfits.size
    and was.places[given].wearer != was.places[taken].wearer
    and every id, limb in was.limbs {
      now.limbs[id].name == limb.name and now.places[id] == was.places[switched(id, given, taken)]
    }
}

spec fn switched(id: LimbId, given: LimbId, taken: LimbId) -> LimbId {
  if id == given { taken } else if id == taken { given } else { id }
}

proof fn outfit_after(was: Troupe, now: Troupe, given: LimbId, taken: LimbId, who: Who) {
  require is_rearranged(was, now, given, taken) and was.has(who)
  claim every socket, id in was.outfit(who) {
    now.outfit(who)[socket] == switched(id, given, taken)
  }
}

// Swapping back gives both creatures the builds that they had, in which they could eat.
pub proof fn can_be_undone(was: Troupe, now: Troupe, given: LimbId, taken: LimbId) {
  require is_rearranged(was, now, given, taken)
  claim now.refusal_to_swap(given, taken) is none

  outfit_after(was, now, given, taken, was.wearer(given))
  outfit_after(was, now, given, taken, was.wearer(taken))
  prove now.build_after(given, taken) == was.build(was.wearer(taken))
  prove now.build_after(taken, given) == was.build(was.wearer(given))
}

// Another trade leaves a loan free to be given back, if its two creatures have looked ahead.
pub proof fn outlasts_trade(was: Troupe, now: Troupe, given: LimbId, taken: LimbId, loan: Loan) {
  require is_rearranged(was, now, given, taken) and can_be_given_back(was, loan)
  require not loan.holds(given) and not loan.holds(taken)
  require if loan.binds(was.wearer(given)) { can_reach_food(loan.build_later(was, given, taken)) }
  require if loan.binds(was.wearer(taken)) { can_reach_food(loan.build_later(was, taken, given)) }
  claim can_be_given_back(now, loan)

  build_going_home(was, now, given, taken, loan, loan.lent, loan.stand_in)
  build_going_home(was, now, given, taken, loan, loan.stand_in, loan.lent)
}

proof fn build_going_home(
  was: Troupe,
  now: Troupe,
  given: LimbId,
  taken: LimbId,
  loan: Loan,
  worn: LimbId,
  own: LimbId,
) {
  require is_rearranged(was, now, given, taken) and can_be_given_back(was, loan)
  require not loan.holds(given) and not loan.holds(taken)
  require loan.holds(worn) and loan.holds(own) and worn != own

  spec who = was.wearer(worn)
  claim if who == was.wearer(given) {
    now.build_after(worn, own) == loan.build_later(was, given, taken)
  }

  claim if who == was.wearer(taken) {
    now.build_after(worn, own) == loan.build_later(was, taken, given)
  }

  claim if who != was.wearer(given) and who != was.wearer(taken) {
    now.build_after(worn, own) == was.build_after(worn, own)
  }

  outfit_after(was, now, given, taken, was.wearer(worn))
  prove now.wearer(worn) == was.wearer(worn)
  if was.wearer(worn) != was.wearer(given) and was.wearer(worn) != was.wearer(taken) {
    prove every socket, id in was.outfit(was.wearer(worn)) { id != given and id != taken }
    prove now.outfit(was.wearer(worn)) == was.outfit(was.wearer(worn))
    prove every socket in 0..4 {
      now.build_after(worn, own)[socket] == was.build_after(worn, own)[socket]
    }
  }
}

// So does a shift, if it leaves the loan's limbs alone, and its creature has looked ahead.
pub proof fn outlasts_shift(
  was: Troupe,
  now: Troupe,
  who: Who,
  from: Socket,
  to: Socket,
  loan: Loan,
) {
  require was.has(who) and can_be_given_back(was, loan)

  spec moved = was.outfit(who)[Int(from)]
  spec other = was.outfit(who)[Int(to)]

  require is_shift(was, now, moved, other) and not loan.holds(moved) and not loan.holds(other)
  require if loan.binds(who) { can_reach_food(loan.build_shifted_later(was, who, from, to)) }

  claim can_be_given_back(now, loan)

  shifted_going_home(was, now, who, from, to, loan, loan.lent, loan.stand_in)
  shifted_going_home(was, now, who, from, to, loan, loan.stand_in, loan.lent)
}

proof fn shifted_going_home(
  was: Troupe,
  now: Troupe,
  who: Who,
  from: Socket,
  to: Socket,
  loan: Loan,
  worn: LimbId,
  own: LimbId,
) {
  require was.has(who) and can_be_given_back(was, loan)

  spec moved = was.outfit(who)[Int(from)]
  spec other = was.outfit(who)[Int(to)]

  require is_shift(was, now, moved, other) and not loan.holds(moved) and not loan.holds(other)
  require loan.holds(worn) and loan.holds(own) and worn != own

  claim if was.wearer(worn) == who {
    now.build_after(worn, own) == loan.build_shifted_later(was, who, from, to)
  } else {
    now.build_after(worn, own) == was.build_after(worn, own)
  }

  prove now.wearer(worn) == was.wearer(worn)
  prove every socket, id in was.outfit(was.wearer(worn)) {
    now.outfit(was.wearer(worn))[socket] == switched(id, moved, other)
  }
}
