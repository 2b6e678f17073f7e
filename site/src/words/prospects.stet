// What a dream needs, and how near it is to coming true.
import ../rules/anatomy { Kind }
import ../rules/dreams { Dream, made_for }
import ../rules/troupe { LimbId }
import ../rules/yard { Yard }
import ./biographer { listing }

pub fn tell_need(dream: Dream) -> Text {
  kinds = Kind.all.filter(kind => made_for(kind) == dream.chore()).map(kind => "{kind.noun}")
  "It needs a borrowed {listing(kinds, last_by: "or")} "
    + "with {dream.turn.practice} in {dream.chore().activity}."
}

// Says who wears a limb that would do, or what's still lacking.
pub fn tell(yard: Yard, dream: Dream) -> Text {
  who = dream.who
  if yard.has_dream_in_reach(who) and yard.borrowing(who) is some(loan) {
    but = if yard.refusal_to_dream(who) is none { "" } else { ", but {who.title} is too hungry" }
    return "{title(yard, loan.lent)} will do{but}."
  }

  sentences = yard.troupe.outfit(who).filter_map(id => tell_worn(yard, dream, id))
  (sentences + [tell_friends(yard, dream)]).join(" ")
}

fn title(yard: Yard, id: LimbId) -> Text { yard.troupe.limbs[id].name.title() }

// Why a limb that the dreamer wears won't do, if the player might think that it would.
fn tell_worn(yard: Yard, dream: Dream, id: LimbId) -> Text? {
  (limb, name) = (yard.troupe.limbs[id], title(yard, id))
  if yard.lender_of(id) is none {
    if not dream.is_suited_by(limb) { return none }
    role = if yard.is_on_loan(id) { "only a stand-in" } else { "{dream.who.title}’s own" }
    return "{name} is {role}, so it doesn’t count."
  }

  purpose = made_for(limb.kind())
  if purpose != dream.chore() {
    return "{name} won’t do, since a {limb.kind().noun} is made for {purpose.activity}."
  }

  practice = limb.practice(dream.chore())
  "{name} has {practice}, and needs {dream.turn.practice - practice} more."
}

fn tell_friends(yard: Yard, dream: Dream) -> Text {
  troupe = yard.troupe

  // A limb that's coming back to the dreamer is still its own.
  own = yard.loan_of(dream.who).map(loan => loan.limbs_of(dream.who).1)
  friends = troupe.everyone().filter(who => who != dream.who)
  of_kind = friends
    .flat_map(who => troupe.outfit(who))
    .filter(id => own != id and made_for(troupe.limbs[id].kind()) == dream.chore())
  fit = of_kind.filter(id => dream.is_suited_by(troupe.limbs[id]))
  if not fit.is_empty() {
    wearers = listing(fit.map(id => "{troupe.wearer(id).title} wears {title(yard, id)}"))
    is_free = own is none and fit.any(id => yard.loan_of(troupe.wearer(id)) is none)
    return "{wearers}, which would do{if is_free { "" } else { " once a loan is given back" }}."
  }

  sort = "{dream.chore().activity} limb"
  best = of_kind.max_by(id => troupe.limbs[id].practice(dream.chore()))
    else return "No friend has a {sort} to lend."
  practice = troupe.limbs[best].practice(dream.chore())
  if practice == 0 { return "No friend has a practiced {sort} yet." }
  "No friend’s {sort} is ready. "
    + "The nearest is {title(yard, best)}, on {troupe.wearer(best).title}, with {practice}."
}
