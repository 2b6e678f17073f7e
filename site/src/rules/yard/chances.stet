// The small things that befall the creatures when they're left alone.
part of yard

// A chance can only befall those who live here.
pub fn Yard.can_befall(self, chance: Chance) -> Bool {
  match chance {
    :clouded(who) | :swayed(who, _, _) => @troupe.has(who)
    :tripped(who, other) | :shared(who, other) => @troupe.has(who) and @troupe.has(other)
  }
}

pub fn Yard.befall(edit self, chance: Chance) {
  require @can_befall(chance)
  claim @troupe == old @troupe
  claim if chance is :swayed(who, _, _) { is_night_as_usual(old self, self, who) }

  match chance {
    :clouded(who) => @creatures[Int(who)].mood = :glum
    :swayed(who, _, mood) => @creatures[Int(who)].mood = mood
    :tripped(who, other) => @feel(:bothered(other), who)
    :shared(from, to) => {
      @creatures[Int(to)].eat(to)
      @owe(Debt { from: to, to: from, word: :thanks })
    }
  }

  @pass_moment(:befell(chance))
}
