// Who is in which loan, and how one is made and given back.
part of yard

// The loan that a creature is in, on either side.
pub fn Yard.loan_of(self, who: Who) -> Loan? {
  claim every loan in @loans {
    (result == loan) == (who == loan.lender or who == loan.borrower)
  }

  claim if result is some(loan) { @loans.has(loan) }

  @loans.first_where(loan => loan.binds(who))
}

// The loan on which a creature has borrowed a limb.
pub fn Yard.borrowing(self, who: Who) -> Loan? {
  claim every loan in @loans { (result == loan) == (who == loan.borrower) }
  claim if result is some(loan) { @loans.has(loan) }

  loan = try @loan_of(who)
  if loan.borrower == who { loan } else { none }
}

// Whether a limb has been lent, or is standing in for one that has.
pub fn Yard.is_on_loan(self, id: LimbId) -> Bool {
  claim result == any loan in @loans { id == loan.lent or id == loan.stand_in }

  @loans.any(loan => loan.holds(id))
}

// Whose limb this is, if it's a borrowed one.
pub fn Yard.lender_of(self, id: LimbId) -> Who? {
  @loans.first_where(loan => loan.lent == id)?.lender
}

// What the wearer of `given` would look like with `taken` in its place, and any loan given back.
pub fn Yard.build_later(self, given: LimbId, taken: LimbId) -> Build {
  require given < @troupe.limbs.size and taken < @troupe.limbs.size

  loan = @loan_of(@troupe.wearer(given)) else return @troupe.build_after(given, taken)
  loan.build_later(@troupe, given, taken)
}

// Returns why these two can't make a loan of any limbs, or none if they can.
pub fn Yard.refusal_to_enter_loan(self, lender: Who, borrower: Who) -> Refusal? {
  if @loan_of(lender) is not none { return :already_in_loan(lender) }
  if @loan_of(borrower) is not none { return :already_in_loan(borrower) }
  none
}

// Two creatures lend whatever they'd swap, unless either is in a loan already.
pub fn Yard.refusal_to_lend(self, given: LimbId, taken: LimbId) -> Refusal? {
  require given < @troupe.limbs.size and taken < @troupe.limbs.size
  claim if result is none { @refusal_to_swap(given, taken) is none }
  claim (result is none)
    == (@troupe.refusal_to_swap(given, taken) is none and every loan in @loans {
      not loan.binds(@troupe.wearer(given)) and not loan.binds(@troupe.wearer(taken))
    })

  (lender, borrower) = (@troupe.wearer(given), @troupe.wearer(taken))
  if @refusal_to_enter_loan(lender, borrower) is some(refusal) { return refusal }
  @refusal_to_swap(given, taken)
}

// The wearer of `given` lends it, and wears `taken` as a stand-in.
pub fn Yard.lend(edit self, given: LimbId, taken: LimbId) {
  require given < @troupe.limbs.size and taken < @troupe.limbs.size
  claim succeeds == (old @refusal_to_lend(given, taken) is none)
  claim if succeeds { is_traded(old self, self, given, taken, :lend, :loan) }
  claim if succeeds {
    (lender, borrower) = (old @troupe.wearer(given), old @troupe.wearer(taken))
    @loans
      == old @loans + [Loan { lender, borrower, lent: given, stand_in: taken, moment: old @moment }]
  }

  claim @debts == old @debts

  if @refusal_to_lend(given, taken) is some(refusal) { fail refusal }

  (lender, borrower) = (@troupe.wearer(given), @troupe.wearer(taken))
  loan = Loan { lender, borrower, lent: given, stand_in: taken, moment: @moment }
  @exchange(given, taken, :lend, :loan)
  @loans.push(loan)
}

pub fn Yard.give_back(edit self, borrower: Who) {
  // Nothing can stand in a borrower's way.
  claim succeeds == any loan in old @loans { loan.borrower == borrower }
  claim if succeeds {
    @loans == (old @loans).filter(loan => loan.borrower != borrower)
  }

  claim @debts == old @debts
  claim every loan in old @loans {
    if loan.borrower == borrower {
      is_traded(old self, self, loan.lent, loan.stand_in, old @parting_word(loan), :giving_back)
    }
  }

  loan = @borrowing(borrower) else fail Refusal.nothing_borrowed
  @loans.retain(other => other.borrower != borrower)

  prove @refusal_to_lend(loan.lent, loan.stand_in) is none
  @exchange(loan.lent, loan.stand_in, @parting_word(loan), :giving_back)
}

// A borrower says thank you if a dream came true on this loan.
fn Yard.parting_word(self, loan: Loan) -> Word {
  has_dreamed =
    @pennants.any(pennant => pennant.dream.who == loan.borrower and pennant.moment > loan.moment)
  if has_dreamed { :thanks } else { :give_back }
}
