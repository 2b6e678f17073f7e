// The proof that any two creatures always have a swap that they'd agree to.
part of yard

// The rules about food and loans could have left two creatures with no trade to make, and so with
// no way to speak. They never do, since each always has a limb to spare.
pub proof fn can_always_speak(yard: Yard, speaker: Who, listener: Who) {
  require yard.troupe.has(speaker) and yard.troupe.has(listener) and speaker != listener
  claim yard.refusal_to_swap(spare_limb(yard, speaker), spare_limb(yard, listener)) is none

  can_spare(yard, speaker, spare_limb(yard, listener))
  can_spare(yard, listener, spare_limb(yard, speaker))
}

// A creature can eat, now and later, whatever it's given for its spare limb.
proof fn can_spare(yard: Yard, who: Who, other: LimbId) {
  require yard.troupe.has(who) and other < yard.troupe.limbs.size

  spec spare = spare_limb(yard, who)
  claim not yard.is_on_loan(spare)
  claim can_reach_food(yard.troupe.build_after(spare, other))
  claim can_reach_food(yard.build_later(spare, other))

  if yard.loan_of(who) is some(loan) {
    (worn, own) = loan.limbs_of(who)
    prove every id in yard.troupe.outfit(who) { yard.is_on_loan(id) == (id == worn) }
    prove can_reach_food(yard.troupe.build_after(worn, own))
  } else {
    prove every id in yard.troupe.outfit(who) { not yard.is_on_loan(id) }
  }
}

// This is the weaker arm, or the weaker leg if an arm is on loan.
fn spare_limb(yard: Yard, who: Who) -> LimbId {
  require yard.troupe.has(who)
  claim result < yard.troupe.limbs.size and yard.troupe.wearer(result) == who

  (build, outfit) = (yard.troupe.build(who), yard.troupe.outfit(who))
  if yard.is_on_loan(outfit[0]) or yard.is_on_loan(outfit[1]) {
    outfit[if build[2].as_leg() <= build[3].as_leg() { 2 } else { 3 }]
  } else {
    outfit[if build[0].as_arm() <= build[1].as_arm() { 0 } else { 1 }]
  }
}
