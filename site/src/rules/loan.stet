// A limb that's out on loan. It and its stand-in stay in each other's sockets until it's given
// back, so swapping the two again takes both home.
import json { Json }
import ./cast { Who }
import ./troupe { LimbId, SwapRefusal, Troupe }

// A loan falls due once this many more things have happened.
pub const loan_length = 16

// `moment` is the one in which the limb was lent.
pub data Loan is Json { lender: Who, borrower: Who, lent: LimbId, stand_in: LimbId, moment: Size }

// Why two creatures won't swap two limbs.
pub type Objection = as_usual(SwapRefusal) | on_loan(LimbId) | out_of_reach_later(Who)

pub fn Loan.binds(self, who: Who) -> Bool { who == @lender or who == @borrower }

pub fn Loan.is_due(self, now: Size) -> Bool {
  // The lending itself took a moment, which isn't one of the sixteen.
  claim result == (now >= @moment + 1 + 16)

  now - @moment > loan_length
}

pub fn Loan.holds(self, id: LimbId) -> Bool { id == @lent or id == @stand_in }

// The limb that one of its two creatures wears for now, and the one that it'll get back.
pub fn Loan.limbs_of(self, who: Who) -> (LimbId, LimbId) {
  if who == @borrower { (@lent, @stand_in) } else { (@stand_in, @lent) }
}

// Each wears the other's limb, and both would reach food in their own.
pub spec fn can_be_given_back(troupe: Troupe, loan: Loan) -> Bool {
  max(loan.lent, loan.stand_in) < troupe.limbs.size
    and troupe.places[loan.lent].wearer == loan.borrower
    and troupe.places[loan.stand_in].wearer == loan.lender
    and troupe.objection(loan.lent, loan.stand_in) is none
}
