// Puts what happens into sentences.
import ../rules/cast { Chore, Mood }
import ../rules/happening { Chance, Happening, Trade, Work }
import ../rules/limb { Rank, rank_of }
import ./reveries { wording }

pub fn tell(happening: Happening) -> Text {
  match happening {
    :ate(who) => "{who.title} stretches up to the berries, and eats until full."
    :worked(work) => tell_work(work)
    :budded(parent, baby) =>
      "{parent.title} buds! Little {baby.title} has copies of all four limbs, "
        + "with everything that they know and feel."
    :befell(chance) => tell_chance(chance)
    :dreamed(pennant) =>
      "A dream comes true! With {pennant.limb.title()}, on loan from {pennant.lender.title}, "
        + "{pennant.dream.who.title} gets to {wording(pennant.dream)}. Up goes a pennant."
    :shifted(shift) =>
      "{shift.who.title} moves {shift.moved.title()} to its {shift.to.title.lower_ascii()}, "
        + "and {shift.other.title()} to its {shift.from.title.lower_ascii()}."
    :traded(trade) => "{tell_exchange(trade)} {tell_answer(trade)}"
  }
}

fn tell_exchange(trade: Trade) -> Text {
  (given, taken) = (trade.given.title(), trade.taken.title())
  deed = match trade.terms {
    :for_keeps => "trading {given} for {taken}"
    :loan => "lending {given}, and wearing {taken} as a stand-in"
    :giving_back => "giving {given} back, and taking {taken} home"
  }

  "“{trade.word.saying},” says {trade.speaker.title} to {trade.listener.title}, by {deed}."
}

fn tell_answer(trade: Trade) -> Text {
  (listener, gift) = (trade.listener.title, trade.given.title())
  match trade.mood {
    :cheery => "{listener} catches {gift}’s good cheer."
    :calm => "{listener} settles into {gift}’s calm."
    :grumpy => "{listener} catches {gift}’s temper."
    :glum => "It was kindly meant, but {gift} leaves {listener} glum."
  }
}

fn tell_chance(chance: Chance) -> Text {
  match chance {
    :clouded(who) => "A small cloud takes a liking to {who.title}, who goes all glum."
    :tripped(who, other) =>
      "{who.title} loses track of a leg, and treads on {other.title}. That calls for an apology."
    :shared(from, to) =>
      "{from.title} brings berries to hungry {to.title}, who wants to say thanks."
    :swayed(who, limb, mood) =>
      "{limb.title()} remembers {memory(mood)}, and {who.title} turns {mood.name}."
  }
}

table memory(mood: Mood) -> Str {
  :cheery => "a very good morning"
  :calm   => "a long nap in the sun"
  :grumpy => "an old grudge"
  :glum   => "a wet afternoon"
}

fn tell_work(work: Work) -> Text {
  (who, limb) = (work.who.title, work.limb.title())
  rank = rank_of(work.practice)
  var told = "{who} {feat(work.chore, rank)}, and {limb} keeps the practice (+{work.points})."
  if work.found is some(keepsake) { told.add(" {discovery(work.chore)} {keepsake.title}!") }
  match work.aside {
    some(:bothered(other)) => "{told} {other.title} {mishap(work.chore)}, and is owed an apology."
    some(:delighted(other)) => "{told} {other.title} {treat(work.chore)}, and wants to say thanks."
    none => told
  }
}

table discovery(chore: Chore) -> Str {
  :dig   => "Up comes"
  :climb => "Down comes"
  :drum  => "And who’s that listening? It’s"
}

table feat(chore: Chore, rank: Rank) -> Str {
  :dig   | :untried or :clumsy => "scrabbles at the soil"
  :dig   | :handy              => "digs a tidy hole"
  :dig   | :deft               => "digs down past the roots"
  :dig   | :masterly           => "digs as if the ground were custard"
  :climb | :untried or :clumsy => "scrambles a little way up the tree"
  :climb | :handy              => "climbs to the first fork"
  :climb | :deft               => "swings up among the leaves"
  :climb | :masterly           => "strolls to the very top of the tree"
  :drum  | :untried or :clumsy => "thumps the drum, more or less in time"
  :drum  | :handy              => "keeps a steady beat"
  :drum  | :deft               => "rattles off a jig"
  :drum  | :masterly           => "drums until the fence hums along"
}

table mishap(chore: Chore) -> Str {
  :dig   => "gets a faceful of dirt"
  :climb => "is hit by a falling pear"
  :drum  => "is jolted out of a daydream"
}

table treat(chore: Chore) -> Str {
  :dig   => "is shown a splendid worm"
  :climb => "is tossed a blossom"
  :drum  => "can’t help dancing"
}
