// Feeding a creature.
part of yard

pub fn Yard.feed(edit self, who: Who) {
  require @troupe.has(who)
  claim @troupe == old @troupe
  claim fails == (old @creature(who).belly == full_belly)

  if @creature(who).belly == full_belly { fail Refusal.not_hungry }
  @creatures[Int(who)].eat(who)
  @pass_moment(:ate(who))
}
