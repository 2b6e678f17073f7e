// Sentences that tell the player what a choice would lead to.
import ../rules/anatomy { Build, Kind, berry_height }
import ../rules/cast { Chore, Who, Word }
import ../rules/loan { Loan, loan_length }
import ../rules/refusal { Refusal }
import ../rules/troupe { LimbId, lesson_points }
import ../rules/wishes { Wish }
import ../rules/yard { Yard }

pub fn reach_sum(build: Build) -> Text {
  (leg, arm) = (anatomy.best_leg(build), anatomy.best_arm(build))
  "Leg {leg} + arm {arm} = reach {anatomy.reach(build)} (needs {berry_height})"
}

// Asks `who` for a limb to swap for the one that's already chosen, unless none would do.
pub fn ask_for_limb(yard: Yard, who: Who, chosen: LimbId) -> Text {
  if yard.is_on_loan(chosen) { return tell_held(yard, chosen) }

  name = yard.troupe.limbs[chosen].name.title()
  refusals = yard.troupe.outfit(who).map(id => yard.refusal_to_swap(id, chosen))
  if refusals.has(none) { return "Choose a limb for {who.title} to give for {name}." }

  could = if refusals.any(it => it is some(:on_loan(_))) { "is free to give" } else { "gave" }
  is_later = refusals.any(it => it is some(:out_of_reach_later(_, _)))
  when = if is_later { ", now or once a loan is given back" } else { "" }
  "Whatever {who.title} {could} for {name}, somebody couldn’t reach the berries{when}. "
    + "Try another limb or friend."
}

pub fn verdict(yard: Yard, given: LimbId, taken: LimbId) -> Text {
  troupe = yard.troupe
  match yard.refusal_to_swap(given, taken) {
    some(:same_wearer) => "It takes two to trade."
    some(:out_of_reach(who, build)) => "{who.title} won’t agree, since it would {shortfall(build)}."
    some(:out_of_reach_later(who, later)) => {
      (own, other) = if who == troupe.wearer(given) { (given, taken) } else { (taken, given) }
      tell_later_shortfall(yard, who, troupe.build_after(own, other), later)
    }
    some(:on_loan(id)) => tell_held(yard, id)
    some(_) => panic("refusal_to_swap proves that it gives no other reason")
    none => {
      gift = troupe.limbs[given]
      "Both agree. {troupe.wearer(taken).title} will catch {gift.name.title()}’s {gift.mood().name} mood."
    }
  }
}

fn tell_later_shortfall(yard: Yard, who: Who, now: Build, later: Build) -> Text {
  loan = yard.loan_of(who) else panic("without a loan, its reach would stay as it is")
  returning = yard.troupe.limbs[loan.limbs_of(who).1].name.title()
  "{who.title} won’t agree. Its reach would be {anatomy.reach(now)} now, "
    + "but {anatomy.reach(later)} with {returning} back, and the berries need {berry_height}."
}

fn tell_role(yard: Yard, id: LimbId) -> Text {
  role = if yard.loans.any(loan => loan.lent == id) { "on loan" } else { "a stand-in" }
  "{yard.troupe.limbs[id].name.title()} is {role}"
}

fn tell_held(yard: Yard, id: LimbId) -> Text {
  "{tell_role(yard, id)}, so it can’t be traded or lent until the loan is given back."
}

pub fn why_not_shift(yard: Yard, refusal: Refusal) -> Text {
  match refusal {
    :same_socket => "It’s there already."
    :on_loan(id) => "{tell_role(yard, id)}, so it stays in its socket until the loan is given back."
    :out_of_reach(who, build) => "{who.title} would {shortfall(build)}."
    :out_of_reach_later(who, build) =>
      "Once the loan is given back, {who.title} would {shortfall(build)}."
    else => panic("refusal_to_shift proves that it gives no other reason")
  }
}

pub fn offer_to_lend(yard: Yard, given: LimbId, taken: LimbId) -> Text {
  (lent, stand_in) = (yard.troupe.limbs[given].name.title(), yard.troupe.limbs[taken].name.title())
  "Or {yard.troupe.wearer(given).title} can say “{Word.lend.saying},” "
    + "and lend {lent}, with {stand_in} as a stand-in."
}

// This is empty if they could lend any limbs that they could swap.
pub fn why_not_lend(yard: Yard, lender: Who, borrower: Who) -> Text {
  some(:already_in_loan(who)) = yard.refusal_to_enter_loan(lender, borrower) else return ""
  "{who.title} is already in a loan, so it can’t {if who == lender { "lend" } else { "borrow" }}."
}

fn shortfall(build: Build) -> Text {
  if anatomy.best_arm(build) == 0 { return "have no arm that can pick berries" }
  if anatomy.best_leg(build) == 0 { return "have no leg to stand on" }
  "fall {(berry_height - anatomy.reach(build)).with_noun("notch", "notches")} short of the berries"
}

table ability(grips: Bool, stands: Bool) -> Str {
  true  | true  => "grips or stands"
  true  | false => "grips"
  false | true  => "stands"
  false | false => "just flaps"
}

// What a limb adds to its wearer's reach, in few enough words for a tile.
pub fn uses(kind: Kind) -> Text {
  can_do = ability(kind.grips, kind.stands)
  if kind.grips or kind.stands { "{can_do} {kind.length}" } else { can_do }
}

pub fn describe(kind: Kind) -> Text {
  "A {kind.length}-notch {kind.noun} that {ability(kind.grips, kind.stands)}"
}

// What the next lesson in a chore would give, or why there can't be one.
pub fn next_lesson(yard: Yard, id: LimbId, chore: Chore) -> Text {
  who = yard.troupe.wearer(id)
  left = yard.troupe.limbs[id].lessons_left(who, chore)
  match yard.refusal_to_work(id, chore) {
    some(:no_lessons_left) => "Needs a new wearer to learn more"
    some(_) => "{who.title} is too hungry to work"
    none =>
      "{left.with_noun("lesson", "lessons")} of +{lesson_points(who, chore)} left with {who.title}"
  }
}

pub fn budding(yard: Yard, who: Who) -> Text {
  match yard.refusal_to_bud(who) {
    some(:no_room) => "The yard is full, so there’s no room for another baby."
    some(:too_young) => "{who.title} is still a baby, and too young to bud."
    some(_) => "Kind trades earn hearts, and three make a baby."
    none => "A baby will have copies of these four limbs."
  }
}

pub fn tell_wish(yard: Yard, wish: Wish) -> Text {
  match wish {
    :say(speaker, listener, word) => "Help {speaker.title} {verb_for(word)} {listener.title}"
    :eat(who) => "Feed {who.title}"
    :bud(who) => "Let {who.title} bud"
    :dream(loan) => "Let {loan.borrower.title} live the dream"
    :give_back(loan) =>
      "Help {loan.borrower.title} give {yard.troupe.limbs[loan.lent].name.title()} back"
  }
}

table verb_for(word: Word) -> Str {
  :comfort   => "comfort"
  :thanks    => "thank"
  :sorry     => "apologize to"
  :hello     => "greet"
  :lend      => "lend to"
  :give_back => "give back to"
}

// Who has whose limb.
pub fn tell_loan(yard: Yard, loan: Loan) -> Text {
  (lender, borrower) = (loan.lender.title, loan.borrower.title)
  "{borrower} has {lender}’s {yard.troupe.limbs[loan.lent].name.title()} on loan, and "
    + "{lender} has {borrower}’s {yard.troupe.limbs[loan.stand_in].name.title()} as a stand-in."
}

pub fn tell_term(loan: Loan, now: Size) -> Text {
  if loan.is_due(now) { return "It’s due back." }
  "It falls due in {(loan_length + 1 - (now - loan.moment)).with_noun("moment", "moments")}."
}
