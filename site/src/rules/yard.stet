// The whole game: the creatures, what they wear, and what they have yet to say to each other.
import json { Json }
import ./anatomy { Build, Socket, can_reach_food }
import ./cast { Chore, Mood, Who, Word }
import ./changes { is_budding, is_dreaming, is_lesson, is_shift, is_swap }
import ./creature { Birth, Creature, full_belly, hearts_to_bud }
import ./dreams { Dream, Pennant, is_fit, is_next }
import ./happening {
  Aside, Chance, Happening, Note, Shift, Trade, Work, day_of, moments_per_day, next_moment,
}
import ./keepsakes { Find }
import ./limb { Entry, Rank, lessons_in }
import ./loan { Loan, Objection, can_be_given_back, can_be_undone, outlasts_shift, outlasts_trade }
import ./troupe { LimbId, Swap, Terms, Troupe, is_continued, is_written_down, lesson_points }

const diary_length = 60
const childhood = 2 * moments_per_day

// Thanks or an apology that one creature owes another.
pub data Debt is Json { from: Who, to: Who, word: Word }

pub type Yard {
  pub readonly troupe: Troupe,
  pub readonly creatures: List<Creature>,  // These are in the order of Who's cases.
  pub readonly debts: List<Debt>,
  pub readonly finds: List<Find> = [],
  pub readonly moment: Size = 0,
  pub readonly diary: List<Note> = [],
  pub readonly loans: List<Loan> = [],  // The oldest comes first.
  pub readonly pennants: List<Pennant> = [],
}
  claim @creatures.size == @troupe.outfits.size
  claim every debt in @debts { @troupe.has(debt.from) and @troupe.has(debt.to) }
  // A debt is thanks or an apology to somebody else, and is owed only once.
  claim every debt in @debts { debt.from != debt.to and debt.word is :sorry | :thanks }
  // allow(slow-guard): it stops at the first repeat, and there are only 180 different debts.
  claim every i, debt in @debts {
    every earlier in 0..i { @debts[earlier] != debt }
  }
  // No keepsake is found twice.
  // allow(slow-guard): it stops at the first repeat, and there are only twelve keepsakes.
  claim every i, find in @finds {
    every earlier in 0..i { @finds[earlier].keepsake != find.keepsake }
  }
  // The diary has the last sixty happenings, with none left out.
  claim @diary.size == min(@moment, 60)
  claim every i, note in @diary { note.moment == @moment - @diary.size + i }
  // A loan can always be given back, and both creatures can then reach food.
  claim every loan in @loans { can_be_given_back(@troupe, loan) and loan.moment <= @moment }
  // Nobody is in two loans, on either side.
  // allow(slow-guard): it stops at the first clash, and ten creatures can have only five loans.
  claim every i, loan in @loans {
    every earlier in 0..i {
      not @loans[earlier].binds(loan.lender)
        and not @loans[earlier].binds(loan.borrower)
        and @loans[earlier].moment <= loan.moment
    }
  }
  // A dream comes true only once, and in its turn.
  // allow(slow-guard): it stops at the first repeat, and there are only thirty dreams.
  claim every i, pennant in @pennants { is_next(@pennants[..i], pennant.dream) }
  claim every pennant in @pennants { @troupe.has(pennant.dream.who) and pennant.moment <= @moment }
  // The two limbs of a loan stay in each other's sockets for as long as it's out.
  claim every method { keeps_loans_in_place(old self, self) }
  // A pennant stays up for good, and goes up only for a borrowed limb that's fit for its dream.
  claim every method {
    @pennants == old @pennants or has_earned_pennant(old self, self)
  }
  // Whatever happens, no limb is lost, and none forgets anything.
  claim every method { keeps_every_limb(old @troupe, @troupe) }
  // Each happening takes one moment, and a refusal changes nothing.
  claim every pub method {
    if fails { identical(self, old self) } else { @moment == old @moment + 1 }
  }
  // Whoever is said to catch a mood, or to turn to one, ends up in it, even if night then falls.
  claim every pub method {
    if succeeds { is_mood_as_told(self) }
  }

pub Yard is Json

pub type Refusal =
  | not_hungry
  | too_hungry
  | no_lessons_left
  | no_room
  | too_young
  | too_few_hearts
  | wont_lend
  | nothing_borrowed
  | no_dream_left
  | unfit_limb

// Why a creature won't shift a limb. A build is the one in which it couldn't reach food.
pub type Hindrance = same_socket | held_by_loan(LimbId) | too_short(Build) | too_short_later(Build)

pub spec fn keeps_every_limb(was: Troupe, now: Troupe) -> Bool {
  was.limbs.size <= now.limbs.size
    and every id, limb in was.limbs { is_continued(limb, now.limbs[id]) }
}

spec fn keeps_loans_in_place(was: Yard, now: Yard) -> Bool {
  every loan in was.loans {
    if now.loans.has(loan) {
      now.troupe.places[loan.lent] == was.troupe.places[loan.lent]
        and now.troupe.places[loan.stand_in] == was.troupe.places[loan.stand_in]
    }
  }
}

spec fn has_earned_pennant(was: Yard, now: Yard) -> Bool {
  now.pennants.last() is some(pennant)
    and now.pennants == was.pennants + [pennant]
    and pennant.moment == was.moment
    and any loan in was.loans {
      limb = was.troupe.limbs[loan.lent]
      (pennant.dream.who, pennant.lender, pennant.limb) == (loan.borrower, loan.lender, limb.name)
        and is_fit(limb, pennant.dream)
    }
}

pub spec fn is_mood_as_told(yard: Yard) -> Bool {
  match yard.diary.last()?.happening {
    some(:traded(trade)) => yard.creatures[Int(trade.listener)].mood == trade.mood
    some(:befell(:swayed(who, _, mood))) => yard.creatures[Int(who)].mood == mood
    some(:befell(:clouded(who))) => yard.creatures[Int(who)].mood == :glum
    some(:dreamed(pennant)) => yard.creatures[Int(pennant.dream.who)].mood == :cheery
    else => true
  }
}

// If night has just fallen, it has taken a pip from every belly, and anyone but `spared` whom it
// left empty is grumpy, unless it's glum. No other belly or mood has changed, but for `spared`'s.
spec fn is_night_as_usual(was: Yard, now: Yard, spared: Who?) -> Bool {
  is_night = now.moment % 16 == 0
  now.creatures.size == was.creatures.size and every i, creature in was.creatures {
    belly = if is_night and creature.belly > 0 { creature.belly - 1 } else { creature.belly }
    is_cross = is_night and belly == 0 and creature.mood != :glum
    now.creatures[i].belly == belly
      and ((spared is some(who) and i == Int(who))
        or now.creatures[i].mood == if is_cross { Mood.grumpy } else { creature.mood })
  }
}

// The first morning has a little of everything in it, so that there's something to do at once.
pub fn Yard.new() -> Yard {
  Yard {
    troupe: Troupe(),
    creatures: [
      Creature { shape: :mound, mood: :calm, belly: 4, hearts: 1 },
      Creature { shape: :pear, mood: :cheery, belly: 1, hearts: 1 },
      Creature { shape: :dome, mood: :glum, belly: 3 },
      Creature { shape: :block, mood: :grumpy, belly: 3 },
      Creature { shape: :drop, mood: :cheery, belly: 4, hearts: 1 },
    ],
    debts: [Debt { from: :brack, to: :wimple, word: :sorry }],
  }
}

pub fn Yard.day(self) -> Int { day_of(@moment) }

pub fn Yard.creature(self, who: Who) -> Creature {
  require @troupe.has(who)

  @creatures[Int(who)]
}

pub fn Yard.feed(edit self, who: Who) {
  require @troupe.has(who)
  claim @troupe == old @troupe
  claim fails == (old @creature(who).belly == full_belly)

  if @creature(who).belly == full_belly { fail Refusal.not_hungry }
  @creatures[Int(who)].eat(who)
  @record(:ate(who))
}

// Returns why the limb's wearer can't do this chore with it now, or none if it can.
pub fn Yard.excuse(self, worker: LimbId, chore: Chore) -> Refusal? {
  spec wearer = @troupe.places[worker].wearer
  claim (result is none)
    == (lessons_in(@troupe.limbs[worker].story, wearer, chore) < 3
      and @creatures[Int(wearer)].belly > 0)

  who = @troupe.wearer(worker)
  if @troupe.limbs[worker].lessons_left(who, chore) <= 0 { return :no_lessons_left }
  if @creature(who).belly == 0 { return :too_hungry }
  none
}

pub fn Yard.work(edit self, worker: LimbId, chore: Chore, bystander: Who?) {
  require worker < @troupe.limbs.size
  require if bystander is some(other) { @troupe.has(other) }
  claim succeeds == (old @excuse(worker, chore) is none)
  claim if succeeds { is_lesson(old @troupe, @troupe, worker, chore) }

  // The limb soaks up the mood that its wearer began in.
  spec wearer = old @troupe.wearer(worker)
  claim if succeeds {
    @troupe.limbs[worker].story.last()
      == Entry { day: old @day(), wearer, event: :soaked_up(old @creatures[Int(wearer)].mood) }
  }

  claim if succeeds {
    @diary.last()?.happening is some(:worked(noted))
      and (noted.who, noted.limb, noted.chore) == (wearer, old @troupe.limbs[worker].name, chore)
  }

  if @excuse(worker, chore) is some(refusal) { fail refusal }

  who = @troupe.wearer(worker)
  aside = bystander.map(other => @aside_for(other, worker, chore))
  @troupe.teach(worker, chore, @creature(who).mood, @day())
  @creatures[Int(who)].get_hungrier()
  if aside is some(felt) { @feel(felt, who) }

  limb = @troupe.limbs[worker].name
  practice = @troupe.limbs[worker].practice(chore)
  found = keepsakes.next_find(@finds, chore, practice)
  if found is some(keepsake) { @finds.push(Find { keepsake, limb, who, day: @day() }) }

  points = lesson_points(who, chore)
  @record(:worked(Work { who, limb, chore, points, practice, aside, found }))
}

// It's a pleasure to watch a skilled limb at work, unless that limb has a temper.
fn Yard.aside_for(self, bystander: Who, worker: LimbId, chore: Chore) -> Aside {
  limb = @troupe.limbs[worker]
  is_graceful = limb.practice(chore) >= Rank.handy.practice and limb.mood() != :grumpy
  if is_graceful { :delighted(bystander) } else { :bothered(bystander) }
}

fn Yard.feel(edit self, aside: Aside, cause: Who) {
  require @troupe.has(cause) and @troupe.has(aside.bystander())

  match aside {
    :bothered(other) => {
      @creatures[Int(other)].get_cross()
      @owe(Debt { from: cause, to: other, word: :sorry })
    }
    :delighted(other) => {
      @creatures[Int(other)].mood = :cheery
      @owe(Debt { from: other, to: cause, word: :thanks })
    }
  }
}

// One apology covers any number of mishaps, and nobody owes anything to itself.
fn Yard.owe(edit self, debt: Debt) {
  require @troupe.has(debt.from) and @troupe.has(debt.to)
  proved require debt.word is :sorry | :thanks

  if debt.from != debt.to and not @debts.has(debt) { @debts.push(debt) }
}

// What a trade between these two would say. The most pressing thing comes first.
pub fn Yard.word_for(self, speaker: Who, listener: Who) -> Word {
  require @troupe.has(listener)

  if @debts.has(Debt { from: speaker, to: listener, word: :sorry }) { return :sorry }
  if @creature(listener).mood == :glum { return :comfort }
  if @debts.has(Debt { from: speaker, to: listener, word: :thanks }) { return :thanks }
  :hello
}

// The loan that a creature is in, on either side.
pub fn Yard.loan_of(self, who: Who) -> Loan? {
  claim every loan in @loans {
    (result == loan) == (who == loan.lender or who == loan.borrower)
  }

  claim if result is some(loan) { @loans.has(loan) }

  @loans.first_where(loan => loan.binds(who))
}

// The loan on which a creature has borrowed a limb.
pub fn Yard.borrowing(self, who: Who) -> Loan? {
  claim every loan in @loans { (result == loan) == (who == loan.borrower) }
  claim if result is some(loan) { @loans.has(loan) }

  loan = try @loan_of(who)
  if loan.borrower == who { loan } else { none }
}

// Whether a limb has been lent, or is standing in for one that has.
pub fn Yard.is_on_loan(self, id: LimbId) -> Bool {
  claim result == any loan in @loans { id == loan.lent or id == loan.stand_in }

  @loans.any(loan => loan.holds(id))
}

// Whose limb this is, if it's a borrowed one.
pub fn Yard.lender_of(self, id: LimbId) -> Who? {
  @loans.first_where(loan => loan.lent == id)?.lender
}

// What the wearer of `given` would look like with `taken` in its place, and any loan given back.
pub fn Yard.build_later(self, given: LimbId, taken: LimbId) -> Build {
  require given < @troupe.limbs.size and taken < @troupe.limbs.size

  loan = @loan_of(@troupe.wearer(given)) else return @troupe.build_after(given, taken)
  loan.build_later(@troupe, given, taken)
}

// Returns why the two limbs' wearers wouldn't swap them, or none if they would.
pub fn Yard.objection(self, given: LimbId, taken: LimbId) -> Objection? {
  require given < @troupe.limbs.size and taken < @troupe.limbs.size
  claim (result is none)
    == (@troupe.objection(given, taken) is none
      and not @is_on_loan(given)
      and not @is_on_loan(taken)
      and can_reach_food(@build_later(given, taken))
      and can_reach_food(@build_later(taken, given)))

  if @is_on_loan(given) { return :on_loan(given) }
  if @is_on_loan(taken) { return :on_loan(taken) }
  if @troupe.objection(given, taken) is some(refusal) { return :as_usual(refusal) }

  (giver, taker) = (@troupe.wearer(given), @troupe.wearer(taken))
  if not can_reach_food(@build_later(given, taken)) { return :out_of_reach_later(giver) }
  if not can_reach_food(@build_later(taken, given)) { return :out_of_reach_later(taker) }
  none
}

// Two creatures lend whatever they'd swap, unless either is in a loan already.
pub fn Yard.can_lend(self, given: LimbId, taken: LimbId) -> Bool {
  require given < @troupe.limbs.size and taken < @troupe.limbs.size
  claim if result { @objection(given, taken) is none }
  claim result
    == (@troupe.objection(given, taken) is none and every loan in @loans {
      not loan.binds(@troupe.wearer(given)) and not loan.binds(@troupe.wearer(taken))
    })

  @loan_of(@troupe.wearer(given)) is none
    and @loan_of(@troupe.wearer(taken)) is none
    and @objection(given, taken) is none
}

// The wearer of `given` speaks to the wearer of `taken`, and each keeps the other's limb.
pub fn Yard.trade(edit self, given: LimbId, taken: LimbId) {
  require given < @troupe.limbs.size and taken < @troupe.limbs.size
  claim succeeds == (old @objection(given, taken) is none)
  claim @loans == old @loans

  spec said = old @word_for(@troupe.wearer(given), @troupe.wearer(taken))
  claim if succeeds { is_traded(old self, self, given, taken, said, :for_keeps) }

  if @objection(given, taken) is some(objection) { fail objection }

  (speaker, listener) = (@troupe.wearer(given), @troupe.wearer(taken))
  word = @word_for(speaker, listener)
  @exchange(given, taken, word, :for_keeps)
  @debts.retain(debt => debt != Debt { from: speaker, to: listener, word })
}

// The wearer of `given` lends it, and wears `taken` as a stand-in.
pub fn Yard.lend(edit self, given: LimbId, taken: LimbId) {
  require given < @troupe.limbs.size and taken < @troupe.limbs.size
  claim succeeds == old @can_lend(given, taken)
  claim if succeeds { is_traded(old self, self, given, taken, :lend, :loan) }
  claim if succeeds {
    (lender, borrower) = (old @troupe.wearer(given), old @troupe.wearer(taken))
    @loans
      == old @loans + [Loan { lender, borrower, lent: given, stand_in: taken, moment: old @moment }]
  }

  claim @debts == old @debts

  if not @can_lend(given, taken) { fail Refusal.wont_lend }

  (lender, borrower) = (@troupe.wearer(given), @troupe.wearer(taken))
  loan = Loan { lender, borrower, lent: given, stand_in: taken, moment: @moment }
  @exchange(given, taken, :lend, :loan)
  @loans.push(loan)
}

pub fn Yard.give_back(edit self, borrower: Who) {
  // Nothing can stand in a borrower's way.
  claim succeeds == any loan in old @loans { loan.borrower == borrower }
  claim if succeeds {
    @loans == (old @loans).filter(loan => loan.borrower != borrower)
  }

  claim @debts == old @debts
  claim every loan in old @loans {
    if loan.borrower == borrower {
      is_traded(old self, self, loan.lent, loan.stand_in, old @parting_word(loan), :giving_back)
    }
  }

  loan = @borrowing(borrower) else fail Refusal.nothing_borrowed
  @loans.retain(other => other.borrower != borrower)

  prove @can_lend(loan.lent, loan.stand_in)
  @exchange(loan.lent, loan.stand_in, @parting_word(loan), :giving_back)
}

// A borrower says thank you if a dream came true on this loan.
fn Yard.parting_word(self, loan: Loan) -> Word {
  has_dreamed =
    @pennants.any(pennant => pennant.dream.who == loan.borrower and pennant.moment > loan.moment)
  if has_dreamed { :thanks } else { :give_back }
}

// The two limbs have changed places. Each left with a drop of its own wearer's mood, and remembers
// what was said, and on what terms, as does the diary. The listener has the mood that the gift had.
spec fn is_traded(
  was: Yard,
  now: Yard,
  given: LimbId,
  taken: LimbId,
  word: Word,
  terms: Terms,
) -> Bool {
  giver_mood = was.creatures[Int(was.troupe.places[given].wearer)].mood
  taker_mood = was.creatures[Int(was.troupe.places[taken].wearer)].mood
  swap = Swap { given, taken, word, giver_mood, taker_mood, terms }
  is_swap(was.troupe, now.troupe, given, taken)
    and is_written_down(was.troupe, now.troupe, swap, was.day())
    and now.diary.last()?.happening is some(:traded(noted))
    and (noted.speaker, noted.given) == (was.troupe.wearer(given), was.troupe.limbs[given].name)
    and (noted.listener, noted.taken) == (was.troupe.wearer(taken), was.troupe.limbs[taken].name)
    and (noted.word, noted.terms) == (word, terms)
    and noted.mood == was.troupe.limbs[given].mood()
    and is_mood_as_told(now)
    and is_night_as_usual(was, now, noted.listener)
}

// Every trade comes through here. The wearer of `taken` catches the mood of the gift.
fn Yard.exchange(edit self, given: LimbId, taken: LimbId, word: Word, terms: Terms) {
  proved require given < @troupe.limbs.size and taken < @troupe.limbs.size
  proved require @objection(given, taken) is none
  claim succeeds and is_traded(old self, self, given, taken, word, terms)
  claim @troupe.objection(given, taken) is none
  claim @moment == old @moment + 1
    and @loans == old @loans
    and @pennants == old @pennants
    and @debts == old @debts

  (speaker, listener) = (@troupe.wearer(given), @troupe.wearer(taken))
  trade = Trade {
    speaker,
    listener,
    given: @troupe.limbs[given].name,
    taken: @troupe.limbs[taken].name,
    word,
    mood: @troupe.limbs[given].mood(),
    terms,
  }

  (giver_mood, taker_mood) = (@creature(speaker).mood, @creature(listener).mood)
  @troupe.swap(Swap { given, taken, word, giver_mood, taker_mood, terms }, @day())
  proof can_be_undone(old @troupe, @troupe, given, taken)
  prove every loan in @loans { can_be_given_back(@troupe, loan) } by {
    outlasts_trade(old @troupe, @troupe, given, taken, loan)
  }

  // The trade is heard last, so that the night's hunger can't take away the mood that it gives.
  @record(:traded(trade))
  @hear(trade)
}

fn Yard.hear(edit self, trade: Trade) {
  claim @creatures[Int(trade.listener)].mood == trade.mood
  claim every i, was in old @creatures {
    @creatures[i].belly == was.belly
      and (i == Int(trade.listener) or @creatures[i].mood == was.mood)
  }

  @creatures[Int(trade.listener)].mood = trade.mood
  if trade.is_heartfelt() {
    @creatures[Int(trade.speaker)].take_to_heart()
    @creatures[Int(trade.listener)].take_to_heart()
  }
}

// The shift between two of a creature's sockets, with the limbs that are in them now.
pub fn Yard.shift_between(self, who: Who, from: Socket, to: Socket) -> Shift {
  require @troupe.has(who)

  names = @troupe.names_on(who)
  Shift { who, moved: names[Int(from)], from, to, other: names[Int(to)] }
}

// Returns why the limbs in two of a creature's sockets can't change places, or none if they can.
pub fn Yard.hindrance(self, who: Who, from: Socket, to: Socket) -> Hindrance? {
  require @troupe.has(who)

  // It's refused only for a limb that's on loan, or for the sake of its dinner, now or later.
  claim (result is none)
    == (from != to
      and not @is_on_loan(@troupe.outfit(who)[Int(from)])
      and not @is_on_loan(@troupe.outfit(who)[Int(to)])
      and can_reach_food(@troupe.build_shifted(who, from, to))
      and every loan in @loans {
        if loan.binds(who) {
          can_reach_food(loan.build_shifted_later(@troupe, who, from, to))
        }
      })

  if from == to { return :same_socket }

  (moved, other) = (@troupe.outfit(who)[Int(from)], @troupe.outfit(who)[Int(to)])
  if @is_on_loan(moved) { return :held_by_loan(moved) }
  if @is_on_loan(other) { return :held_by_loan(other) }

  now = @troupe.build_shifted(who, from, to)
  if not can_reach_food(now) { return :too_short(now) }

  later = (try @loan_of(who)).build_shifted_later(@troupe, who, from, to)
  if can_reach_food(later) { none } else { :too_short_later(later) }
}

pub fn Yard.shift(edit self, who: Who, from: Socket, to: Socket) {
  require @troupe.has(who)
  claim succeeds == (old @hindrance(who, from, to) is none)

  spec outfit = old @troupe.outfit(who)
  claim if succeeds {
    is_shift(old @troupe, @troupe, outfit[Int(from)], outfit[Int(to)])
  }

  claim if succeeds {
    @diary.last()?.happening == :shifted(old @shift_between(who, from, to))
  }

  claim is_unruffled(old self, self)

  if @hindrance(who, from, to) is some(hindrance) { fail hindrance }

  shift = @shift_between(who, from, to)
  @troupe.shift(who, from, to)
  prove every loan in @loans { can_be_given_back(@troupe, loan) } by {
    outlasts_shift(old @troupe, @troupe, who, from, to, loan)
  }

  @record(:shifted(shift))
}

// No heart, debt or loan has changed, and nor has any mood or belly, unless night has just fallen.
pub spec fn is_unruffled(was: Yard, now: Yard) -> Bool {
  now.debts == was.debts
    and now.loans == was.loans
    and now.creatures.size == was.creatures.size
    and (every i, creature in was.creatures { now.creatures[i].hearts == creature.hearts })
    and (now.moment % 16 == 0 or now.creatures == was.creatures)
}

pub fn Yard.dream_of(self, who: Who) -> Dream? { dreams.next_dream(@pennants, who) }

// Whether a creature has borrowed a limb with the kind and the practice for its present dream.
pub fn Yard.has_dream_in_reach(self, who: Who) -> Bool {
  claim result == any loan in @loans {
    loan.borrower == who
      and @dream_of(who) is some(dream)
      and is_fit(@troupe.limbs[loan.lent], dream)
  }

  @borrowing(who) is some(loan)
    and @dream_of(who) is some(dream)
    and dream.is_suited_by(@troupe.limbs[loan.lent])
}

pub fn Yard.can_live_dream(self, who: Who) -> Bool {
  claim result == (@has_dream_in_reach(who) and @creatures[Int(who)].belly > 0)

  @has_dream_in_reach(who) and @creature(who).belly > 0
}

pub fn Yard.live_dream(edit self, who: Who) {
  claim succeeds == old @can_live_dream(who)
  claim @loans == old @loans
  claim if succeeds {
    old @borrowing(who) is some(loan)
      and is_dreaming(old @troupe, @troupe, loan.lent)
      and @pennants.size == old @pennants.size + 1
      and @pennants.last()?.dream == old @dream_of(who)
      and @creatures[Int(who)].mood == :cheery
      and @diary.last()?.happening is some(:dreamed(noted))
      and (noted.dream.who, noted.limb) == (who, old @troupe.limbs[loan.lent].name)
  }

  loan = @borrowing(who) else fail Refusal.nothing_borrowed
  dream = @dream_of(who) else fail Refusal.no_dream_left
  if not dream.is_suited_by(@troupe.limbs[loan.lent]) { fail Refusal.unfit_limb }
  if @creature(who).belly == 0 { fail Refusal.too_hungry }

  pennant = Pennant {
    dream,
    limb: @troupe.limbs[loan.lent].name,
    lender: loan.lender,
    moment: @moment,
  }

  @troupe.live_dream(loan.lent, dream.turn, @day())
  @pennants.push(pennant)
  @creatures[Int(who)].get_hungrier()
  @record(:dreamed(pennant))

  // This comes last, since an empty belly would make it cross, and so might the night's hunger.
  @creatures[Int(who)].mood = :cheery
}

// A chance can only befall those who live here.
pub fn Yard.can_befall(self, chance: Chance) -> Bool {
  match chance {
    :clouded(who) | :swayed(who, _, _) => @troupe.has(who)
    :tripped(who, other) | :shared(who, other) => @troupe.has(who) and @troupe.has(other)
  }
}

pub fn Yard.befall(edit self, chance: Chance) {
  require @can_befall(chance)
  claim @troupe == old @troupe
  claim if chance is :swayed(who, _, _) { is_night_as_usual(old self, self, who) }

  match chance {
    :clouded(who) => @creatures[Int(who)].mood = :glum
    :swayed(_, _, _) => {}
    :tripped(who, other) => @feel(:bothered(other), who)
    :shared(from, to) => {
      @creatures[Int(to)].eat(to)
      @owe(Debt { from: to, to: from, word: :thanks })
    }
  }

  @record(:befell(chance))

  // This comes last, since the night's hunger might make it cross.
  if chance is :swayed(who, _, mood) { @creatures[Int(who)].mood = mood }
}

pub fn Yard.is_baby(self, who: Who) -> Bool {
  require @troupe.has(who)

  @creature(who).birth is some(birth) and @moment - birth.moment < childhood
}

// Returns why this creature can't bud now, or none if it can.
pub fn Yard.bar_to_budding(self, who: Who) -> Refusal? {
  require @troupe.has(who)

  // It takes three hearts, room for a tenth, and two days of sixteen happenings to grow up.
  spec creature = @creatures[Int(who)]
  claim (result is none)
    == (creature.hearts == 3
      and @creatures.size < 10
      and if creature.birth is some(birth) { @moment >= birth.moment + 32 })

  if not @troupe.has_room() { return :no_room }
  if @is_baby(who) { return :too_young }
  if @creature(who).hearts < hearts_to_bud { return :too_few_hearts }
  none
}

pub fn Yard.bud(edit self, parent: Who) {
  require @troupe.has(parent)
  claim succeeds == (old @bar_to_budding(parent) is none)
  claim if succeeds {
    is_budding(old @troupe, @troupe, parent) and @creature(parent).hearts == 0
  }

  claim if succeeds {
    @diary.last()?.happening is some(:budded(noted, _)) and noted == parent
  }

  if @bar_to_budding(parent) is some(refusal) { fail refusal }

  (day, shape) = (@day(), @creature(parent).shape)
  birth = Birth { parent, moment: @moment }
  baby = @troupe.bud(parent, day)
  @creatures.push(Creature { shape, mood: baby.temperament, belly: 2, birth })
  @creatures[Int(parent)].hearts = 0
  @record(:budded(parent, baby))
}

// Writes the diary and moves the clock on. Everyone wakes a little hungrier.
fn Yard.record(edit self, happening: Happening) {
  claim @moment == old @moment + 1 and @diary.last()?.happening == happening
  claim identical(self, Yard { ..old self, creatures: @creatures, diary: @diary, moment: @moment })
  claim every i, creature in @creatures { creature.hearts == old @creatures[i].hearts }
  claim @moment % 16 == 0 or @creatures == old @creatures
  claim is_night_as_usual(old self, self, none)

  @diary.push(Note { moment: @moment, happening })
  if @diary.size > diary_length { _ = @diary.remove(0) }
  @moment = next_moment(@moment)
  if @moment % moments_per_day == 0 {
    for edit creature in @creatures { creature.get_hungrier() }
  }
}

// The rules about food and loans could have left two creatures with no trade to make, and so with
// no way to speak. They never do, since each always has a limb to spare.
pub proof fn can_always_speak(yard: Yard, speaker: Who, listener: Who) {
  require yard.troupe.has(speaker) and yard.troupe.has(listener) and speaker != listener
  claim yard.objection(spare_limb(yard, speaker), spare_limb(yard, listener)) is none

  can_spare(yard, speaker, spare_limb(yard, listener))
  can_spare(yard, listener, spare_limb(yard, speaker))
}

// A creature can eat, now and later, whatever it's given for its spare limb.
proof fn can_spare(yard: Yard, who: Who, other: LimbId) {
  require yard.troupe.has(who) and other < yard.troupe.limbs.size

  spec spare = spare_limb(yard, who)
  claim not yard.is_on_loan(spare)
  claim can_reach_food(yard.troupe.build_after(spare, other))
  claim can_reach_food(yard.build_later(spare, other))

  if yard.loan_of(who) is some(loan) {
    (worn, own) = loan.limbs_of(who)
    prove every id in yard.troupe.outfit(who) { yard.is_on_loan(id) == (id == worn) }
    prove can_reach_food(yard.troupe.build_after(worn, own))
  } else {
    prove every id in yard.troupe.outfit(who) { not yard.is_on_loan(id) }
  }
}

// This is the weaker arm, or the weaker leg if an arm is on loan.
fn spare_limb(yard: Yard, who: Who) -> LimbId {
  require yard.troupe.has(who)
  claim result < yard.troupe.limbs.size and yard.troupe.wearer(result) == who

  (build, outfit) = (yard.troupe.build(who), yard.troupe.outfit(who))
  if yard.is_on_loan(outfit[0]) or yard.is_on_loan(outfit[1]) {
    outfit[if build[2].as_leg() <= build[3].as_leg() { 2 } else { 3 }]
  } else {
    outfit[if build[0].as_arm() <= build[1].as_arm() { 0 } else { 1 }]
  }
}
