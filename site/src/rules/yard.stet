// The whole game: the creatures, what they wear, and what they have yet to say to each other.
// This file has what always holds. Each subject has a part in yard/, with its spec functions last.
import json { Json }
import ./anatomy { Build, Socket, can_reach_food }
import ./cast { Chore, Mood, Who, Word }
import ./changes { is_budding, is_dreaming, is_lesson, is_shift, is_swap }
import ./creature { Birth, Creature, full_belly, hearts_to_bud }
import ./dreams { Dream, Pennant, is_fit, is_next }
import ./happening {
  Aside, Chance, Happening, Note, Shift, Trade, Work, day_of, moments_per_day, next_moment,
}
import ./keepsakes { Find }
import ./limb { Entry, Rank, lessons_in }
import ./loan { Loan, can_be_given_back, can_be_undone, outlasts_shift, outlasts_trade }
import ./refusal { Refusal }
import ./troupe { LimbId, Swap, Terms, Troupe, is_continued, is_written_down, lesson_points }

part yard/clock, yard/meals, yard/chores, yard/debts, yard/trades, yard/loans
part yard/shifts, yard/dreaming, yard/chances, yard/budding, yard/spare_limbs

pub type Yard {
  pub readonly troupe: Troupe,
  pub readonly creatures: List<Creature>,  // These are in the order of Who's cases.
  pub readonly debts: List<Debt>,
  pub readonly finds: List<Find> = [],
  pub readonly moment: Size = 0,
  pub readonly diary: List<Note> = [],
  pub readonly loans: List<Loan> = [],  // The oldest comes first.
  pub readonly pennants: List<Pennant> = [],
}
  claim @creatures.size == @troupe.outfits.size
  claim every debt in @debts { @troupe.has(debt.from) and @troupe.has(debt.to) }
  // A debt is thanks or an apology to somebody else, and is owed only once.
  claim every debt in @debts { debt.from != debt.to and debt.word is :sorry | :thanks }
  // allow(slow-guard): it stops at the first repeat, and there are only 180 different debts.
  claim every i, debt in @debts {
    every earlier in 0..i { @debts[earlier] != debt }
  }
  // No keepsake is found twice.
  // allow(slow-guard): it stops at the first repeat, and there are only twelve keepsakes.
  claim every i, find in @finds {
    every earlier in 0..i { @finds[earlier].keepsake != find.keepsake }
  }
  // The diary has the last sixty happenings, with none left out.
  claim @diary.size == min(@moment, 60)
  claim every i, note in @diary { note.moment == @moment - @diary.size + i }
  // A loan can always be given back, and both creatures can then reach food.
  claim every loan in @loans { can_be_given_back(@troupe, loan) and loan.moment <= @moment }
  // Nobody is in two loans, on either side.
  // allow(slow-guard): it stops at the first clash, and ten creatures can have only five loans.
  claim every i, loan in @loans {
    every earlier in 0..i {
      not @loans[earlier].binds(loan.lender)
        and not @loans[earlier].binds(loan.borrower)
        and @loans[earlier].moment <= loan.moment
    }
  }
  // A dream comes true only once, and in its turn.
  // allow(slow-guard): it stops at the first repeat, and there are only thirty dreams.
  claim every i, pennant in @pennants { is_next(@pennants[..i], pennant.dream) }
  claim every pennant in @pennants { @troupe.has(pennant.dream.who) and pennant.moment <= @moment }
  // The two limbs of a loan stay in each other's sockets for as long as it's out.
  claim every method { keeps_loans_in_place(old self, self) }
  // A pennant stays up for good, and goes up only for a borrowed limb that's fit for its dream.
  claim every method {
    @pennants == old @pennants or has_earned_pennant(old self, self)
  }
  // Whatever happens, no limb is lost, and none forgets anything.
  claim every method { keeps_every_limb(old @troupe, @troupe) }
  // Each happening takes one moment, and a refusal changes nothing.
  claim every pub method {
    if fails { identical(self, old self) } else { @moment == old @moment + 1 }
  }
  // Whoever is said to catch a mood, or to turn to one, ends up in it, even if night then falls.
  claim every pub method {
    if succeeds { is_mood_as_told(self) }
  }

pub Yard is Json

// The first morning has a little of everything in it, so that there's something to do at once.
pub fn Yard.new() -> Yard {
  Yard {
    troupe: Troupe(),
    creatures: [
      Creature { shape: :mound, mood: :calm, belly: 4, hearts: 1 },
      Creature { shape: :pear, mood: :cheery, belly: 1, hearts: 1 },
      Creature { shape: :dome, mood: :glum, belly: 3 },
      Creature { shape: :block, mood: :grumpy, belly: 3 },
      Creature { shape: :drop, mood: :cheery, belly: 4, hearts: 1 },
    ],
    debts: [Debt { from: :brack, to: :wimple, word: :sorry }],
  }
}

pub fn Yard.creature(self, who: Who) -> Creature {
  require @troupe.has(who)

  @creatures[Int(who)]
}

pub spec fn keeps_every_limb(was: Troupe, now: Troupe) -> Bool {
  was.limbs.size <= now.limbs.size
    and every id, limb in was.limbs { is_continued(limb, now.limbs[id]) }
}

pub spec fn keeps_loans_in_place(was: Yard, now: Yard) -> Bool {
  every loan in was.loans {
    if now.loans.has(loan) {
      now.troupe.places[loan.lent] == was.troupe.places[loan.lent]
        and now.troupe.places[loan.stand_in] == was.troupe.places[loan.stand_in]
    }
  }
}

pub spec fn has_earned_pennant(was: Yard, now: Yard) -> Bool {
  now.pennants.last() is some(pennant)
    and now.pennants == was.pennants + [pennant]
    and pennant.moment == was.moment
    and any loan in was.loans {
      limb = was.troupe.limbs[loan.lent]
      (pennant.dream.who, pennant.lender, pennant.limb) == (loan.borrower, loan.lender, limb.name)
        and is_fit(limb, pennant.dream)
    }
}
