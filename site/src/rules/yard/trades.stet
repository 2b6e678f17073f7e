// Swapping two limbs. Lending and giving back are trades too, and come through `exchange`.
part of yard

// Returns why the two limbs' wearers wouldn't swap them, or none if they would.
pub fn Yard.refusal_to_swap(self, given: LimbId, taken: LimbId) -> Refusal? {
  require given < @troupe.limbs.size and taken < @troupe.limbs.size
  claim (result is none)
    == (@troupe.refusal_to_swap(given, taken) is none
      and not @is_on_loan(given)
      and not @is_on_loan(taken)
      and can_reach_food(@build_later(given, taken))
      and can_reach_food(@build_later(taken, given)))

  // The trade dialog has words for just these reasons.
  claim if result is some(refusal) {
    refusal is :same_wearer | :on_loan(_) | :out_of_reach(_, _) | :out_of_reach_later(_, _)
  }

  if @is_on_loan(given) { return :on_loan(given) }
  if @is_on_loan(taken) { return :on_loan(taken) }
  if @troupe.refusal_to_swap(given, taken) is some(refusal) { return refusal }

  (giver, taker) = (@troupe.wearer(given), @troupe.wearer(taken))
  (giver_build, taker_build) = (@build_later(given, taken), @build_later(taken, given))
  if not can_reach_food(giver_build) { return :out_of_reach_later(giver, giver_build) }
  if not can_reach_food(taker_build) { return :out_of_reach_later(taker, taker_build) }
  none
}

// The wearer of `given` speaks to the wearer of `taken`, and each keeps the other's limb.
pub fn Yard.trade(edit self, given: LimbId, taken: LimbId) {
  require given < @troupe.limbs.size and taken < @troupe.limbs.size
  claim succeeds == (old @refusal_to_swap(given, taken) is none)
  claim @loans == old @loans

  spec said = old @word_for(@troupe.wearer(given), @troupe.wearer(taken))
  claim if succeeds { is_traded(old self, self, given, taken, said, :for_keeps) }

  if @refusal_to_swap(given, taken) is some(refusal) { fail refusal }

  (speaker, listener) = (@troupe.wearer(given), @troupe.wearer(taken))
  word = @word_for(speaker, listener)
  @exchange(given, taken, word, :for_keeps)
  @debts.retain(debt => debt != Debt { from: speaker, to: listener, word })
}

// Every trade comes through here. The wearer of `taken` catches the mood of the gift.
fn Yard.exchange(edit self, given: LimbId, taken: LimbId, word: Word, terms: Terms) {
  proved require given < @troupe.limbs.size and taken < @troupe.limbs.size
  proved require @refusal_to_swap(given, taken) is none
  claim succeeds and is_traded(old self, self, given, taken, word, terms)
  claim @troupe.refusal_to_swap(given, taken) is none
  claim @moment == old @moment + 1
    and @loans == old @loans
    and @pennants == old @pennants
    and @debts == old @debts

  (speaker, listener) = (@troupe.wearer(given), @troupe.wearer(taken))
  trade = Trade {
    speaker,
    listener,
    given: @troupe.limbs[given].name,
    taken: @troupe.limbs[taken].name,
    word,
    mood: @troupe.limbs[given].mood(),
    terms,
  }

  (giver_mood, taker_mood) = (@creature(speaker).mood, @creature(listener).mood)
  @troupe.swap(Swap { given, taken, word, giver_mood, taker_mood, terms }, @day())
  proof can_be_undone(old @troupe, @troupe, given, taken)
  prove every loan in @loans { can_be_given_back(@troupe, loan) } by {
    outlasts_trade(old @troupe, @troupe, given, taken, loan)
  }

  @hear(trade)
  @pass_moment(:traded(trade))
}

fn Yard.hear(edit self, trade: Trade) {
  claim @creatures[Int(trade.listener)].mood == trade.mood
  claim every i, was in old @creatures {
    @creatures[i].belly == was.belly
      and (i == Int(trade.listener) or @creatures[i].mood == was.mood)
  }

  @creatures[Int(trade.listener)].mood = trade.mood
  if trade.is_heartfelt() {
    @creatures[Int(trade.speaker)].take_to_heart()
    @creatures[Int(trade.listener)].take_to_heart()
  }
}

// The two limbs have changed places. Each left with a drop of its own wearer's mood, and remembers
// what was said, and on what terms, as does the diary. The listener has the mood that the gift had.
spec fn is_traded(
  was: Yard,
  now: Yard,
  given: LimbId,
  taken: LimbId,
  word: Word,
  terms: Terms,
) -> Bool {
  giver_mood = was.creatures[Int(was.troupe.places[given].wearer)].mood
  taker_mood = was.creatures[Int(was.troupe.places[taken].wearer)].mood
  swap = Swap { given, taken, word, giver_mood, taker_mood, terms }
  is_swap(was.troupe, now.troupe, given, taken)
    and is_written_down(was.troupe, now.troupe, swap, was.day())
    and now.diary.last()?.happening is some(:traded(noted))
    and (noted.speaker, noted.given) == (was.troupe.wearer(given), was.troupe.limbs[given].name)
    and (noted.listener, noted.taken) == (was.troupe.wearer(taken), was.troupe.limbs[taken].name)
    and (noted.word, noted.terms) == (word, terms)
    and noted.mood == was.troupe.limbs[given].mood()
    and is_mood_as_told(now)
    and is_night_as_usual(was, now, noted.listener)
}
