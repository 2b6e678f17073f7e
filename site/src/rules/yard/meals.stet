// Feeding a creature.
part of yard

// Returns why this creature won't eat now, or none if it will.
pub fn Yard.refusal_to_eat(self, who: Who) -> Refusal? {
  require @troupe.has(who)

  if @creature(who).belly == full_belly { :not_hungry } else { none }
}

pub fn Yard.feed(edit self, who: Who) {
  require @troupe.has(who)
  claim @troupe == old @troupe
  claim fails == (old @creature(who).belly == full_belly)

  if @refusal_to_eat(who) is some(refusal) { fail refusal }
  @creatures[Int(who)].eat(who)
  @pass_moment(:ate(who))
}
