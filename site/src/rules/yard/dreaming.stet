// Living a dream with a borrowed limb.
part of yard

pub fn Yard.dream_of(self, who: Who) -> Dream? { dreams.next_dream(@pennants, who) }

// Whether a creature has borrowed a limb with the kind and the practice for its present dream.
pub fn Yard.has_dream_in_reach(self, who: Who) -> Bool {
  claim result == any loan in @loans {
    loan.borrower == who
      and @dream_of(who) is some(dream)
      and is_fit(@troupe.limbs[loan.lent], dream)
  }

  @borrowing(who) is some(loan)
    and @dream_of(who) is some(dream)
    and dream.is_suited_by(@troupe.limbs[loan.lent])
}

pub fn Yard.can_live_dream(self, who: Who) -> Bool {
  claim result == (@has_dream_in_reach(who) and @creatures[Int(who)].belly > 0)

  @has_dream_in_reach(who) and @creature(who).belly > 0
}

pub fn Yard.live_dream(edit self, who: Who) {
  claim succeeds == old @can_live_dream(who)
  claim @loans == old @loans
  claim if succeeds {
    old @borrowing(who) is some(loan)
      and is_dreaming(old @troupe, @troupe, loan.lent)
      and @pennants.size == old @pennants.size + 1
      and @pennants.last()?.dream == old @dream_of(who)
      and @creatures[Int(who)].mood == :cheery
      and @diary.last()?.happening is some(:dreamed(noted))
      and (noted.dream.who, noted.limb) == (who, old @troupe.limbs[loan.lent].name)
  }

  loan = @borrowing(who) else fail Refusal.nothing_borrowed
  dream = @dream_of(who) else fail Refusal.no_dream_left
  if not dream.is_suited_by(@troupe.limbs[loan.lent]) { fail Refusal.unfit_limb }
  if @creature(who).belly == 0 { fail Refusal.too_hungry }

  pennant = Pennant {
    dream,
    limb: @troupe.limbs[loan.lent].name,
    lender: loan.lender,
    moment: @moment,
  }

  @troupe.live_dream(loan.lent, dream.turn, @day())
  @pennants.push(pennant)
  @creatures[Int(who)].lose_pip()
  @creatures[Int(who)].mood = :cheery
  @pass_moment(:dreamed(pennant))
}
