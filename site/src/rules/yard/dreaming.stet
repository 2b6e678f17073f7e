// Living a dream with a borrowed limb.
part of yard

pub fn Yard.dream_of(self, who: Who) -> Dream? { dreams.next_dream(@pennants, who) }

// Returns why this creature can't live its present dream now, or none if it can.
pub fn Yard.refusal_to_dream(self, who: Who) -> Refusal? {
  claim (result is none) == (has_borrowed_fit_limb(self, who) and @creatures[Int(who)].belly > 0)

  loan = @borrowing(who) else return :nothing_borrowed
  dream = @dream_of(who) else return :no_dream_left
  if not dream.is_suited_by(@troupe.limbs[loan.lent]) { return :unfit_limb }
  if @creature(who).belly == 0 { return :too_hungry }
  none
}

// Whether a creature has borrowed a limb with the kind and the practice for its present dream.
pub fn Yard.has_dream_in_reach(self, who: Who) -> Bool {
  claim result == has_borrowed_fit_limb(self, who)

  @refusal_to_dream(who) is none | some(:too_hungry)
}

pub fn Yard.live_dream(edit self, who: Who) {
  claim succeeds == (old @refusal_to_dream(who) is none)
  claim @loans == old @loans
  claim if succeeds {
    old @borrowing(who) is some(loan)
      and is_dreaming(old @troupe, @troupe, loan.lent)
      and @pennants.size == old @pennants.size + 1
      and @pennants.last()?.dream == old @dream_of(who)
      and @creatures[Int(who)].mood == :cheery
      and @diary.last()?.happening is some(:dreamed(noted))
      and (noted.dream.who, noted.limb) == (who, old @troupe.limbs[loan.lent].name)
  }

  if @refusal_to_dream(who) is some(refusal) { fail refusal }

  loan = @borrowing(who) else panic("it would have refused without a loan")
  dream = @dream_of(who) else panic("it would have refused without a dream")
  pennant = Pennant {
    dream,
    limb: @troupe.limbs[loan.lent].name,
    lender: loan.lender,
    moment: @moment,
  }

  @troupe.live_dream(loan.lent, dream.turn, @day())
  @pennants.push(pennant)
  @creatures[Int(who)].lose_pip()
  @creatures[Int(who)].mood = :cheery
  @pass_moment(:dreamed(pennant))
}

spec fn has_borrowed_fit_limb(yard: Yard, who: Who) -> Bool {
  any loan in yard.loans {
    loan.borrower == who
      and yard.dream_of(who) is some(dream)
      and is_fit(yard.troupe.limbs[loan.lent], dream)
  }
}
