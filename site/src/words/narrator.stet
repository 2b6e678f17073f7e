// Puts what happens into sentences.
import ../rules/happening { Happening, Trade }

pub fn tell(happening: Happening) -> Text {
  match happening {
    :ate(who) => "{who.title} stretches up to the berries, and eats until full."
    :traded(trade) => "{tell_exchange(trade)} {tell_answer(trade)}"
  }
}

fn tell_exchange(trade: Trade) -> Text {
  "“{trade.word.saying},” says {trade.speaker.title} to {trade.listener.title}, by trading "
    + "{trade.given.title()} for {trade.taken.title()}."
}

fn tell_answer(trade: Trade) -> Text {
  (listener, gift) = (trade.listener.title, trade.given.title())
  match trade.mood {
    :cheery => "{listener} catches {gift}’s good cheer."
    :calm => "{listener} settles into {gift}’s calm."
    :grumpy => "{listener} catches {gift}’s temper."
    :glum => "It was kindly meant, but {gift} leaves {listener} glum."
  }
}
