import ./cast { Mood, Pattern }
import ./helpers { hearts, id }
import ./limb { Name }

test "a meal fills a belly, and a full one refuses more" {
  var yard = Yard()
  yard.feed(:tansy)
  expect yard.creature(:tansy).belly == 4
  expect yard.feed(:tansy) fails :not_hungry
  expect yard.moment == 1
}

test "berries don't cure gloom" {
  var yard = Yard()
  yard.feed(:odo)
  expect yard.creature(:odo).mood == :glum
}

test "a cheery limb comforts a glum friend, and both take it to heart" {
  var yard = Yard()
  expect yard.word_for(:tansy, :odo) == :comfort and yard.word_for(:odo, :tansy) == :hello
  yard.trade(id(:flit), id(:flop))
  expect yard.creature(:odo).mood == :cheery and yard.creature(:tansy).mood == :cheery
  expect hearts(yard) == [1, 2, 1, 0, 1]
}

test "a glum limb is no comfort" {
  var yard = Yard()
  yard.trade(id(:sigh), id(:flop))
  expect yard.creature(:odo).mood == :glum and hearts(yard) == [1, 1, 0, 0, 1]
}

test "an apology is made once, and only by whoever owes it" {
  var yard = Yard()
  yard.trade(id(:stomp), id(:clop))
  expect yard.debts.size == 1 and hearts(yard) == [1, 1, 0, 0, 1]
  expect yard.word_for(:brack, :wimple) == :sorry
  yard.trade(id(:clip), id(:boing))
  expect yard.debts.is_empty() and hearts(yard) == [1, 1, 0, 1, 2]
  expect yard.word_for(:brack, :wimple) == :hello
}

test "everyone wakes hungrier, and the diary keeps the last sixty happenings" {
  var yard = Yard()
  for _ in 0..16 { yard.trade(id(:stomp), id(:welly)) }
  expect yard.day() == 2 and yard.creatures.map(creature => Int(creature.belly)) == [3, 0, 2, 2, 3]
  expect yard.creature(:tansy).mood == :grumpy
  for _ in 0..50 { yard.trade(id(:stomp), id(:welly)) }
  expect yard.diary.map(note => Int(note.moment)) == List.filled_by(60, i => i + 6)
}

test "a hungry creature turns to the mood that its limb remembers, even at nightfall" {
  mood = each(Mood.all)
  var yard = Yard()
  for _ in 0..15 { yard.shift(:wimple, :left_leg, :right_leg) }
  yard.befall(:swayed(:tansy, Name { pattern: :flit }, mood))
  expect yard.day() == 2 and yard.creature(:tansy).belly == 0 and yard.creature(:tansy).mood == mood
}

test "a wearer gives three lessons in a chore, and then the limb needs another" {
  var yard = Yard()
  for _ in 0..3 { yard.work(id(:mitten), :dig, none) }
  expect yard.work(id(:mitten), :dig, none) fails :no_lessons_left
  yard.trade(id(:mitten), id(:sigh))
  yard.work(id(:mitten), :dig, none)
  expect yard.troupe.limbs[id(:mitten)].practice(:dig) == 7

  // Going back to an old wearer doesn't bring its lessons back.
  yard.trade(id(:mitten), id(:sigh))
  expect yard.work(id(:mitten), :dig, none) fails :no_lessons_left
}

test "work empties a belly, and the limb soaks up the mood that it began in" {
  var yard = Yard()
  yard.work(id(:lanky), :climb, none)
  expect yard.creature(:tansy).mood == :grumpy and yard.troupe.limbs[id(:lanky)].drops(:cheery) == 1
  expect yard.work(id(:lanky), :climb, none) fails :too_hungry
}

test "a clumsy limb bothers a bystander, and a handy one delights it" {
  var yard = Yard()
  for _ in 0..3 { yard.work(id(:mitten), :dig, :tansy) }
  expect yard.creature(:tansy).mood == :grumpy
  expect yard.debts[1..] == [Debt { from: :mossop, to: :tansy, word: :sorry }]
  yard.trade(id(:mitten), id(:sigh))
  yard.work(id(:mitten), :dig, :odo)
  expect yard.creature(:odo).mood == :cheery and yard.word_for(:odo, :wimple) == :thanks
}

test "a grumpy limb bothers a bystander however skilled it is" {
  var yard = Yard()
  for _ in 0..3 { yard.work(id(:pinch), :dig, none) }
  yard.trade(id(:pinch), id(:mitten))
  yard.work(id(:pinch), :dig, :tansy)
  expect yard.word_for(:mossop, :tansy) == :sorry
}

// Tansy comforts Odo, brings the gloom back with a glum limb, and comforts Odo again.
fn with_tansy_ready() -> Yard {
  var yard = Yard()
  yard.trade(id(:flit), id(:flop))
  yard.trade(id(:flop), id(:flit))
  yard.trade(id(:flit), id(:flop))
  yard
}

test "budding takes three hearts, and uses them up" {
  var yard = with_tansy_ready()
  expect yard.bud(:odo) fails :too_few_hearts
  yard.bud(:tansy)
  expect hearts(yard) == [1, 0, 2, 0, 1, 0] and yard.creature(:pip).shape == :pear
  expect yard.bud(:tansy) fails :too_few_hearts
}

test "a baby can't bud for two days" {
  var yard = with_tansy_ready()
  yard.bud(:tansy)
  yard.creatures[Int(Who.pip)].hearts = 3
  for _ in 0..31 {
    expect yard.bud(:pip) fails :too_young
    yard.trade(id(:stomp), id(:welly))
  }

  yard.bud(:pip)
}

test "the yard has room for ten" {
  var yard = Yard()
  for _ in 0..5 {
    yard.creatures[0].hearts = 3
    yard.bud(:mossop)
  }

  yard.creatures[0].hearts = 3
  expect yard.bud(:mossop) fails :no_room
  expect yard.creatures.size == 10 and yard.troupe.limbs.size == 40
}

test "chance gives creatures something to say" {
  var yard = Yard()
  yard.befall(:shared(:mossop, :tansy))
  expect yard.creature(:tansy).belly == 4 and yard.word_for(:tansy, :mossop) == :thanks
  yard.befall(:tripped(:tansy, :mossop))
  expect yard.creature(:mossop).mood == :grumpy and yard.word_for(:tansy, :mossop) == :sorry
  yard.befall(:clouded(:wimple))
  expect yard.word_for(:tansy, :wimple) == :comfort and yard.word_for(:brack, :wimple) == :sorry
}

test "one limb finds all four of a chore's keepsakes, each once, by going round the yard" {
  var yard = Yard(), found_at = List<Int>()
  for next in [Pattern.pinch, Pattern.flit, Pattern.sigh, Pattern.flop] {
    for _ in 0..3 {
      yard.work(id(:mitten), :dig, none)
      if yard.diary.last()?.happening is some(:worked(work)) {
        if work.found is not none { found_at.push(work.practice) }
        yard.feed(work.who)
      }
    }

    yard.trade(id(:mitten), id(next))
  }

  expect found_at == [2, 6, 10, 15]
  expect yard.finds.map(find => (find.keepsake, find.who))
    == [(:button, :mossop), (:teapot, :mossop), (:fossil, :brack), (:pond, :tansy)]
}

test "a trade and a budding are written down under the day on which they happen" {
  var yard = with_tansy_ready()
  for _ in 0..13 { yard.trade(id(:stomp), id(:welly)) }
  expect yard.troupe.limbs[id(:stomp)].story.last()?.day == 1
  yard.trade(id(:stomp), id(:welly))
  yard.bud(:tansy)
  expect yard.troupe.limbs[id(:stomp)].story.last()?.day == 2
  expect yard.troupe.limbs[20].story.last()?.day == 2
}
