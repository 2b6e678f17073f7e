import json
import ./cast { Mood }
import ./helpers { hearts, id }
import ./wishes
import ./yard { Debt, Yard }

fn with_noodle_lent() -> Yard {
  var yard = Yard()
  yard.lend(id(:noodle), id(:flit))
  yard
}

test "a loan passes on moods as any trade does, but settles no debt and earns no heart" {
  var yard = Yard()
  yard.lend(id(:clip), id(:stomp))
  expect yard.creature(:wimple).mood == :calm
  expect Mood.all.map(mood => yard.troupe.limbs[id(:clip)].drops(mood)) == [0, 2, 1, 0]
  expect Mood.all.map(mood => yard.troupe.limbs[id(:stomp)].drops(mood)) == [1, 2, 0, 0]
  yard.lend(id(:flit), id(:flop))
  expect yard.creature(:odo).mood == :cheery
  expect yard.debts == Yard().debts and hearts(yard) == hearts(Yard())
}

test "giving back takes both limbs home, and settles no debt" {
  var yard = Yard()
  yard.lend(id(:stomp), id(:clip))
  expect yard.give_back(:wimple) fails :nothing_borrowed
  yard.give_back(:brack)
  expect yard.troupe.outfits == Yard().troupe.outfits and yard.loans == []
  expect yard.debts == [Debt { from: :brack, to: :wimple, word: :sorry }]
  expect hearts(yard) == hearts(Yard())
  expect yard.give_back(:brack) fails :nothing_borrowed
}

test "neither limb of a loan can move, and neither creature can be in another" {
  var yard = with_noodle_lent()
  expect yard.trade(id(:noodle), id(:dainty)) fails :on_loan(_)
  expect yard.trade(id(:sigh), id(:flit)) fails :on_loan(_)
  expect yard.trade(id(:noodle), id(:flit)) fails :on_loan(_)
  expect yard.lend(id(:flop), id(:stomp)) fails :already_in_loan(:odo)
  expect yard.lend(id(:stomp), id(:lanky)) fails :already_in_loan(:tansy)
}

test "a borrower or a lender won't trade what it'll need once the loan is given back" {
  var yard = with_noodle_lent()
  expect yard.trade(id(:snip), id(:sigh)) fails :out_of_reach_later(:tansy, _)
  expect yard.trade(id(:sigh), id(:snip)) fails :out_of_reach_later(:tansy, _)

  yard = Yard()
  yard.lend(id(:flit), id(:noodle))
  expect yard.trade(id(:snip), id(:sigh)) fails :out_of_reach_later(:tansy, _)
}

test "neither limb of a loan leaves its socket, though their wearers' other limbs can" {
  var yard = with_noodle_lent()
  expect yard.shift(:tansy, :left_arm, :right_arm) fails :on_loan(_)
  expect yard.shift(:odo, :right_arm, :left_arm) fails :on_loan(_)
  yard.shift(:tansy, :left_leg, :right_leg)
  yard.give_back(:tansy)
  expect yard.troupe.outfit(:tansy) == [id(:flit), id(:snip), id(:lanky), id(:tiptoe)]
}

test "a borrower or a lender won't shift what it'll need once the loan is given back" {
  var yard = with_noodle_lent()
  expect yard.shift(:tansy, :right_arm, :left_leg) fails :out_of_reach_later(:tansy, _)

  yard = Yard()
  yard.lend(id(:flit), id(:noodle))
  expect yard.shift(:tansy, :left_leg, :right_arm) fails :out_of_reach_later(:tansy, _)
}

test "whatever has been lent, any two creatures have a trade that they'd agree to" {
  for given in 0..20 {
    for taken in 0..20 {
      var yard = Yard()
      yard.lend(given, taken) catch _ { continue }
      (lender, borrower) = (yard.loans[0].lender, yard.loans[0].borrower)
      for who in yard.troupe.everyone() {
        expect wishes.agreeable_trades(yard, lender, who).is_empty() == (who == lender)
        expect wishes.agreeable_trades(yard, who, borrower).is_empty() == (who == borrower)
      }
    }
  }
}

fn loads_with(loans: [Loan]) -> Bool {
  yard = with_noodle_lent()
  json.try_decode<Yard>(json.encode(yard).replace(json.encode(yard.loans), json.encode(loans)))
    is not none
}

test "a save isn't loaded if a loan couldn't be given back, or if somebody is in two" {
  loan = with_noodle_lent().loans[0]
  expect loads_with([loan])
  expect not loads_with([Loan { ..loan, lent: 99 }])
  expect not loads_with([Loan { ..loan, lender: :wimple }])
  expect not loads_with([Loan { ..loan, borrower: :pip }])
  expect not loads_with([Loan { ..loan, moment: 99 }])

  // Odo would be left with a wing and a stilt for arms.
  expect not loads_with([Loan { ..loan, lent: id(:lanky), stand_in: id(:drizzle) }])

  other = Loan { ..loan, lender: :wimple, stand_in: id(:stomp), lent: id(:lanky) }
  expect loads_with([other]) and not loads_with([loan, other])
}
