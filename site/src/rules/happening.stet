// The things that can happen in the yard, as its diary keeps them.
import json { Json }
import ./anatomy { Socket }
import ./cast { Chore, Mood, Who, Word }
import ./dreams { Pennant }
import ./keepsakes { Keepsake }
import ./limb { Name, Points }
import ./troupe { Terms }

pub const moments_per_day = 16

// `mood` is the one that the listener caught from the gift.
pub data Trade is Json {
  speaker: Who,
  listener: Who,
  given: Name,
  taken: Name,
  word: Word,
  mood: Mood,
  terms: Terms = :for_keeps,
}

// A creature moves one of its own limbs to another socket, and the `other` goes the opposite way.
// This is what the button called Move it does.
pub data Shift is Json { who: Who, moved: Name, from: Socket, to: Socket, other: Name }

// What a chore did to somebody who was standing by.
pub type Aside = bothered(Who) | delighted(Who)

pub Aside is Json

pub fn Aside.bystander(self) -> Who {
  match self {
    :bothered(who) | :delighted(who) => who
  }
}

// `practice` is the limb's total in this chore, with the new `points` in it.
pub data Work is Json {
  who: Who,
  limb: Name,
  chore: Chore,
  points: Points,
  practice: Int,
  aside: Aside? = none,
  found: Keepsake? = none,
}

// The small things that give creatures something to say.
pub type Chance =
  | clouded(Who)
  | tripped(who: Who, over: Who)
  | shared(from: Who, to: Who)
  | swayed(who: Who, by: Name, mood: Mood)

pub Chance is Json

pub type Happening =
  | ate(Who)
  | traded(Trade)
  | worked(Work)
  | budded(parent: Who, baby: Who)
  | befell(Chance)
  | dreamed(Pennant)
  | shifted(Shift)

pub Happening is Json

// Time is counted in moments, and each happening takes one.
pub data Note is Json { key moment: Size, happening: Happening }

// This is a function of its own so that it can be the one exception to an action's `never panics`.
pub fn next_moment(moment: Size) -> Size { moment + 1 }

pub fn day_of(moment: Size) -> Int { moment / moments_per_day + 1 }

pub type TimeOfDay = morning | afternoon | evening | night

pub fn time_of_day(moment: Size) -> TimeOfDay {
  match moment % moments_per_day {
    0..=4 => :morning
    5..=10 => :afternoon
    11..=13 => :evening
    else => :night
  }
}

// A swap that had something to say, and didn't leave the listener glum, earns both a heart. So do
// the thanks for a loan, whatever the moods.
pub fn Trade.is_heartfelt(self) -> Bool {
  match @terms {
    :for_keeps => @word != :hello and @mood != :glum
    :loan => false
    :giving_back => @word == :thanks
  }
}
