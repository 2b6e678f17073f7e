// The whole game: the creatures, what they wear, and what they have yet to say to each other.
import json { Json }
import ./cast { Chore, Who, Word }
import ./changes { is_budding, is_lesson, is_swap }
import ./creature { Birth, Creature, full_belly, hearts_to_bud }
import ./happening {
  Aside, Chance, Happening, Note, Trade, Work, day_of, moments_per_day, next_moment,
}
import ./keepsakes { Find }
import ./limb { Entry, Rank, lessons_in }
import ./troupe { LimbId, Swap, Troupe, is_continued, is_handed_over, lesson_points }

const diary_length = 60
const childhood = 2 * moments_per_day

// Thanks or an apology that one creature owes another.
pub data Debt is Json { from: Who, to: Who, word: Word }

pub type Yard {
  pub readonly troupe: Troupe,
  pub readonly creatures: List<Creature>,  // These are in the order of Who's cases.
  pub readonly debts: List<Debt>,
  pub readonly finds: List<Find> = [],
  pub readonly moment: Size = 0,
  pub readonly diary: List<Note> = [],
}
  claim @creatures.size == @troupe.outfits.size
  claim every debt in @debts { @troupe.has(debt.from) and @troupe.has(debt.to) }
  // A debt is thanks or an apology to somebody else, and is owed only once.
  claim every debt in @debts { debt.from != debt.to and debt.word is :sorry | :thanks }
  // allow(slow-guard): it stops at the first repeat, and there are only 180 different debts.
  claim every i, debt in @debts {
    every earlier in 0..i { @debts[earlier] != debt }
  }
  // No keepsake is found twice.
  // allow(slow-guard): it stops at the first repeat, and there are only twelve keepsakes.
  claim every i, find in @finds {
    every earlier in 0..i { @finds[earlier].keepsake != find.keepsake }
  }
  // The diary has the last sixty happenings, with none left out.
  claim @diary.size == min(@moment, 60)
  claim every i, note in @diary { note.moment == @moment - @diary.size + i }
  // Whatever happens, no limb is lost, and none forgets anything.
  claim every method { keeps_every_limb(old @troupe, @troupe) }
  // Each happening takes one moment, and a refusal changes nothing.
  claim every pub method {
    if fails { identical(self, old self) } else { @moment == old @moment + 1 }
  }

pub Yard is Json

pub type Refusal = not_hungry | too_hungry | no_lessons_left | no_room | too_young | too_few_hearts

pub spec fn keeps_every_limb(was: Troupe, now: Troupe) -> Bool {
  was.limbs.size <= now.limbs.size
    and every id, limb in was.limbs { is_continued(limb, now.limbs[id]) }
}

// The first morning has a little of everything in it, so that there's something to do at once.
pub fn Yard.new() -> Yard {
  Yard {
    troupe: Troupe(),
    creatures: [
      Creature { shape: :mound, mood: :calm, belly: 4, hearts: 1 },
      Creature { shape: :pear, mood: :cheery, belly: 1, hearts: 1 },
      Creature { shape: :dome, mood: :glum, belly: 3 },
      Creature { shape: :block, mood: :grumpy, belly: 3 },
      Creature { shape: :drop, mood: :cheery, belly: 4, hearts: 1 },
    ],
    debts: [Debt { from: :brack, to: :wimple, word: :sorry }],
  }
}

pub fn Yard.day(self) -> Int { day_of(@moment) }

pub fn Yard.creature(self, who: Who) -> Creature {
  require @troupe.has(who)

  @creatures[Int(who)]
}

pub fn Yard.feed(edit self, who: Who) {
  require @troupe.has(who)
  claim @troupe == old @troupe
  claim fails == (old @creature(who).belly == full_belly)

  if @creature(who).belly == full_belly { fail Refusal.not_hungry }
  @creatures[Int(who)].eat(who)
  @record(:ate(who))
}

// Returns why the limb's wearer can't do this chore with it now, or none if it can.
pub fn Yard.excuse(self, worker: LimbId, chore: Chore) -> Refusal? {
  spec wearer = @troupe.places[worker].wearer
  claim (result is none)
    == (lessons_in(@troupe.limbs[worker].story, wearer, chore) < 3
      and @creatures[Int(wearer)].belly > 0)

  who = @troupe.wearer(worker)
  if @troupe.limbs[worker].lessons_left(who, chore) <= 0 { return :no_lessons_left }
  if @creature(who).belly == 0 { return :too_hungry }
  none
}

pub fn Yard.work(edit self, worker: LimbId, chore: Chore, bystander: Who?) {
  require worker < @troupe.limbs.size
  require if bystander is some(other) { @troupe.has(other) }
  claim succeeds == (old @excuse(worker, chore) is none)
  claim if succeeds { is_lesson(old @troupe, @troupe, worker, chore) }

  // The limb soaks up the mood that its wearer began in.
  spec wearer = old @troupe.wearer(worker)
  claim if succeeds {
    @troupe.limbs[worker].story.last()
      == Entry { day: old @day(), wearer, event: :soaked_up(old @creatures[Int(wearer)].mood) }
  }

  if @excuse(worker, chore) is some(refusal) { fail refusal }

  who = @troupe.wearer(worker)
  aside = bystander.map(other => @aside_for(other, worker, chore))
  @troupe.teach(worker, chore, @creature(who).mood, @day())
  @creatures[Int(who)].get_hungrier()
  if aside is some(felt) { @feel(felt, who) }

  limb = @troupe.limbs[worker].name
  practice = @troupe.limbs[worker].practice(chore)
  found = keepsakes.next_find(@finds, chore, practice)
  if found is some(keepsake) { @finds.push(Find { keepsake, limb, who, day: @day() }) }

  points = lesson_points(who, chore)
  @record(:worked(Work { who, limb, chore, points, practice, aside, found }))
}

// It's a pleasure to watch a skilled limb at work, unless that limb has a temper.
fn Yard.aside_for(self, bystander: Who, worker: LimbId, chore: Chore) -> Aside {
  limb = @troupe.limbs[worker]
  is_graceful = limb.practice(chore) >= Rank.handy.practice and limb.mood() != :grumpy
  if is_graceful { :delighted(bystander) } else { :bothered(bystander) }
}

fn Yard.feel(edit self, aside: Aside, cause: Who) {
  require @troupe.has(cause) and @troupe.has(aside.bystander())

  match aside {
    :bothered(other) => {
      @creatures[Int(other)].get_cross()
      @owe(Debt { from: cause, to: other, word: :sorry })
    }
    :delighted(other) => {
      @creatures[Int(other)].mood = :cheery
      @owe(Debt { from: other, to: cause, word: :thanks })
    }
  }
}

// One apology covers any number of mishaps, and nobody owes anything to itself.
fn Yard.owe(edit self, debt: Debt) {
  require @troupe.has(debt.from) and @troupe.has(debt.to)
  proved require debt.word is :sorry | :thanks

  if debt.from != debt.to and not @debts.has(debt) { @debts.push(debt) }
}

// What a trade between these two would say. The most pressing thing comes first.
pub fn Yard.word_for(self, speaker: Who, listener: Who) -> Word {
  require @troupe.has(listener)

  if @debts.has(Debt { from: speaker, to: listener, word: :sorry }) { return :sorry }
  if @creature(listener).mood == :glum { return :comfort }
  if @debts.has(Debt { from: speaker, to: listener, word: :thanks }) { return :thanks }
  :hello
}

// The wearer of `given` speaks to the wearer of `taken`, who catches the mood of the gift.
pub fn Yard.trade(edit self, given: LimbId, taken: LimbId) {
  require given < @troupe.limbs.size and taken < @troupe.limbs.size
  claim succeeds == (old @troupe.objection(given, taken) is none)
  claim if succeeds { is_swap(old @troupe, @troupe, given, taken) }

  // Each limb leaves with a drop of its own wearer's mood, and remembers what was said.
  spec giver = old @troupe.wearer(given)
  spec taker = old @troupe.wearer(taken)
  claim if succeeds {
    (was, said, day) = (old @troupe, old @word_for(giver, taker), old @day())
    is_handed_over(was, @troupe, given, taken, old @creatures[Int(giver)].mood, said, day)
      and is_handed_over(was, @troupe, taken, given, old @creatures[Int(taker)].mood, said, day)
  }

  (speaker, listener) = (@troupe.wearer(given), @troupe.wearer(taken))
  word = @word_for(speaker, listener)
  trade = Trade {
    speaker,
    listener,
    given: @troupe.limbs[given].name,
    taken: @troupe.limbs[taken].name,
    word,
    mood: @troupe.limbs[given].mood(),
  }

  (giver_mood, taker_mood) = (@creature(speaker).mood, @creature(listener).mood)
  @troupe.swap(Swap { given, taken, word, giver_mood, taker_mood }, @day())
  @hear(trade)
  @record(:traded(trade))
}

fn Yard.hear(edit self, trade: Trade) {
  @debts.retain(debt => debt != Debt { from: trade.speaker, to: trade.listener, word: trade.word })
  @creatures[Int(trade.listener)].mood = trade.mood
  if trade.is_heartfelt() {
    @creatures[Int(trade.speaker)].take_to_heart()
    @creatures[Int(trade.listener)].take_to_heart()
  }
}

// A chance can only befall those who live here.
pub fn Yard.can_befall(self, chance: Chance) -> Bool {
  match chance {
    :clouded(who) | :swayed(who, _, _) => @troupe.has(who)
    :tripped(who, other) | :shared(who, other) => @troupe.has(who) and @troupe.has(other)
  }
}

pub fn Yard.befall(edit self, chance: Chance) {
  require @can_befall(chance)
  claim @troupe == old @troupe

  match chance {
    :clouded(who) => @creatures[Int(who)].mood = :glum
    :swayed(who, _, mood) => @creatures[Int(who)].mood = mood
    :tripped(who, other) => @feel(:bothered(other), who)
    :shared(from, to) => {
      @creatures[Int(to)].eat(to)
      @owe(Debt { from: to, to: from, word: :thanks })
    }
  }

  @record(:befell(chance))
}

pub fn Yard.is_baby(self, who: Who) -> Bool {
  require @troupe.has(who)

  @creature(who).birth is some(birth) and @moment - birth.moment < childhood
}

// Returns why this creature can't bud now, or none if it can.
pub fn Yard.bar_to_budding(self, who: Who) -> Refusal? {
  require @troupe.has(who)

  // It takes three hearts, room for a tenth, and two days of sixteen happenings to grow up.
  spec creature = @creatures[Int(who)]
  claim (result is none)
    == (creature.hearts == 3
      and @creatures.size < 10
      and if creature.birth is some(birth) { @moment >= birth.moment + 32 })

  if not @troupe.has_room() { return :no_room }
  if @is_baby(who) { return :too_young }
  if @creature(who).hearts < hearts_to_bud { return :too_few_hearts }
  none
}

pub fn Yard.bud(edit self, parent: Who) {
  require @troupe.has(parent)
  claim succeeds == (old @bar_to_budding(parent) is none)
  claim if succeeds {
    is_budding(old @troupe, @troupe, parent) and @creature(parent).hearts == 0
  }

  if @bar_to_budding(parent) is some(refusal) { fail refusal }

  (day, shape) = (@day(), @creature(parent).shape)
  birth = Birth { parent, moment: @moment }
  baby = @troupe.bud(parent, day)
  @creatures.push(Creature { shape, mood: baby.temperament, belly: 2, birth })
  @creatures[Int(parent)].hearts = 0
  @record(:budded(parent, baby))
}

// Writes the diary and moves the clock on. Everyone wakes a little hungrier.
fn Yard.record(edit self, happening: Happening) {
  @diary.push(Note { moment: @moment, happening })
  if @diary.size > diary_length { _ = @diary.remove(0) }
  @moment = next_moment(@moment)
  if @moment % moments_per_day == 0 {
    for edit creature in @creatures { creature.get_hungrier() }
  }
}
