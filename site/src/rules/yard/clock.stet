// The diary, the passing of time and the night.
part of yard

const diary_length = 60

pub fn Yard.day(self) -> Int { day_of(@moment) }

// Every happening ends with this, which notes it, moves the clock on, and may bring the night.
fn Yard.pass_moment(edit self, happening: Happening) {
  claim @moment == old @moment + 1 and @diary.last()?.happening == happening
  claim identical(self, Yard { ..old self, creatures: @creatures, diary: @diary, moment: @moment })
  claim changes_only_bellies_and_moods(old self, self)

  spec spared = mood_told(happening)?.0
  claim is_night_as_usual(old self, self, spared)
  claim every i, was in old @creatures {
    if spared is some(who) and i == Int(who) { @creatures[i].mood == was.mood }
  }

  @diary.push(Note { moment: @moment, happening })
  if @diary.size > diary_length { _ = @diary.remove(0) }
  @moment = next_moment(@moment)
  if @moment % moments_per_day == 0 { @pass_night(mood_keeper(happening)) }
}

// Everyone wakes a little hungrier, which may make anyone but `spared` cross.
fn Yard.pass_night(edit self, spared: Who?) {
  for i, edit creature in @creatures {
    if spared is some(who) and i == Int(who) {
      creature.lose_pip()
    } else {
      creature.get_hungrier()
    }
  }
}

// If the day's last happening tells of a creature's new mood, it keeps that through the night.
fn mood_keeper(happening: Happening) -> Who? {
  match happening {
    :traded(trade) => trade.listener
    :dreamed(pennant) => pennant.dream.who
    :befell(:clouded(who) | :swayed(who, _, _)) => who
    :befell(:tripped(_, _) | :shared(_, _)) => none
    :ate(_) | :worked(_) | :shifted(_) | :budded(_, _) => none
  }
}

// Who is said to catch a mood, or to turn to one, and which mood that is.
spec fn mood_told(happening: Happening) -> (Who, Mood)? {
  match happening {
    :traded(trade) => (trade.listener, trade.mood)
    :befell(:swayed(who, _, mood)) => (who, mood)
    :befell(:clouded(who)) => (who, Mood.glum)
    :dreamed(pennant) => (pennant.dream.who, Mood.cheery)
    else => none
  }
}

pub spec fn is_mood_as_told(yard: Yard) -> Bool {
  if yard.diary.last() is some(note) and mood_told(note.happening) is some((who, mood)) {
    yard.creatures[Int(who)].mood == mood
  } else {
    true
  }
}

// If night has just fallen, it has taken a pip from every belly, and anyone but `spared` whom it
// left empty is grumpy, unless it's glum. No other belly or mood has changed, but for `spared`'s.
spec fn is_night_as_usual(was: Yard, now: Yard, spared: Who?) -> Bool {
  is_night = now.moment != was.moment and now.moment % 16 == 0
  now.creatures.size == was.creatures.size and every i, creature in was.creatures {
    belly = if is_night and creature.belly > 0 { creature.belly - 1 } else { creature.belly }
    is_cross = is_night and belly == 0 and creature.mood != :glum
    now.creatures[i].belly == belly
      and ((spared is some(who) and i == Int(who))
        or now.creatures[i].mood == if is_cross { Mood.grumpy } else { creature.mood })
  }
}

spec fn changes_only_bellies_and_moods(was: Yard, now: Yard) -> Bool {
  now.creatures.size == was.creatures.size and every i, creature in now.creatures {
    creature == Creature { ..was.creatures[i], belly: creature.belly, mood: creature.mood }
  }
}
