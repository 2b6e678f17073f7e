// The thanks and apologies that creatures come to owe, and which of them a swap would say.
part of yard

// Thanks or an apology that one creature owes another.
pub data Debt is Json { from: Who, to: Who, word: Word }

fn Yard.feel(edit self, aside: Aside, cause: Who) {
  require @troupe.has(cause) and @troupe.has(aside.bystander())

  match aside {
    :bothered(other) => {
      @creatures[Int(other)].get_cross()
      @owe(Debt { from: cause, to: other, word: :sorry })
    }
    :delighted(other) => {
      @creatures[Int(other)].mood = :cheery
      @owe(Debt { from: other, to: cause, word: :thanks })
    }
  }
}

// One apology covers any number of mishaps, and nobody owes anything to itself.
fn Yard.owe(edit self, debt: Debt) {
  require @troupe.has(debt.from) and @troupe.has(debt.to)
  proved require debt.word is :sorry | :thanks

  if debt.from != debt.to and not @debts.has(debt) { @debts.push(debt) }
}

// What a trade between these two would say. The most pressing thing comes first.
pub fn Yard.word_for(self, speaker: Who, listener: Who) -> Word {
  require @troupe.has(listener)

  if @debts.has(Debt { from: speaker, to: listener, word: :sorry }) { return :sorry }
  if @creature(listener).mood == :glum { return :comfort }
  if @debts.has(Debt { from: speaker, to: listener, word: :thanks }) { return :thanks }
  :hello
}
