// Having a baby.
part of yard

const childhood = 2 * moments_per_day

pub fn Yard.is_baby(self, who: Who) -> Bool {
  require @troupe.has(who)

  @creature(who).birth is some(birth) and @moment - birth.moment < childhood
}

// Returns why this creature can't bud now, or none if it can.
pub fn Yard.refusal_to_bud(self, who: Who) -> Refusal? {
  require @troupe.has(who)

  // It takes three hearts, room for a tenth, and two days of sixteen happenings to grow up.
  spec creature = @creatures[Int(who)]
  claim (result is none)
    == (creature.hearts == 3
      and @creatures.size < 10
      and if creature.birth is some(birth) { @moment >= birth.moment + 32 })

  if not @troupe.has_room() { return :no_room }
  if @is_baby(who) { return :too_young }
  if @creature(who).hearts < hearts_to_bud { return :too_few_hearts }
  none
}

pub fn Yard.bud(edit self, parent: Who) {
  require @troupe.has(parent)
  claim succeeds == (old @refusal_to_bud(parent) is none)
  claim if succeeds {
    is_budding(old @troupe, @troupe, parent) and @creature(parent).hearts == 0
  }

  claim if succeeds {
    @diary.last()?.happening is some(:budded(noted, _)) and noted == parent
  }

  if @refusal_to_bud(parent) is some(refusal) { fail refusal }

  (day, shape) = (@day(), @creature(parent).shape)
  birth = Birth { parent, moment: @moment }
  baby = @troupe.bud(parent, day)
  @creatures.push(Creature { shape, mood: baby.temperament, belly: 2, birth })
  @creatures[Int(parent)].hearts = 0
  @pass_moment(:budded(parent, baby))
}
