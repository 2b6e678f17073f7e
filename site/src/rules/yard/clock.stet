// The diary, the passing of time and the night.
part of yard

const diary_length = 60

pub fn Yard.day(self) -> Int { day_of(@moment) }

// Writes the diary and moves the clock on. Everyone wakes a little hungrier.
fn Yard.record(edit self, happening: Happening) {
  claim @moment == old @moment + 1 and @diary.last()?.happening == happening
  claim identical(self, Yard { ..old self, creatures: @creatures, diary: @diary, moment: @moment })
  claim every i, creature in @creatures { creature.hearts == old @creatures[i].hearts }
  claim @moment % 16 == 0 or @creatures == old @creatures
  claim is_night_as_usual(old self, self, none)

  @diary.push(Note { moment: @moment, happening })
  if @diary.size > diary_length { _ = @diary.remove(0) }
  @moment = next_moment(@moment)
  if @moment % moments_per_day == 0 {
    for edit creature in @creatures { creature.get_hungrier() }
  }
}

pub spec fn is_mood_as_told(yard: Yard) -> Bool {
  match yard.diary.last()?.happening {
    some(:traded(trade)) => yard.creatures[Int(trade.listener)].mood == trade.mood
    some(:befell(:swayed(who, _, mood))) => yard.creatures[Int(who)].mood == mood
    some(:befell(:clouded(who))) => yard.creatures[Int(who)].mood == :glum
    some(:dreamed(pennant)) => yard.creatures[Int(pennant.dream.who)].mood == :cheery
    else => true
  }
}

// If night has just fallen, it has taken a pip from every belly, and anyone but `spared` whom it
// left empty is grumpy, unless it's glum. No other belly or mood has changed, but for `spared`'s.
spec fn is_night_as_usual(was: Yard, now: Yard, spared: Who?) -> Bool {
  is_night = now.moment % 16 == 0
  now.creatures.size == was.creatures.size and every i, creature in was.creatures {
    belly = if is_night and creature.belly > 0 { creature.belly - 1 } else { creature.belly }
    is_cross = is_night and belly == 0 and creature.mood != :glum
    now.creatures[i].belly == belly
      and ((spared is some(who) and i == Int(who))
        or now.creatures[i].mood == if is_cross { Mood.grumpy } else { creature.mood })
  }
}
