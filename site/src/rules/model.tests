// A plain version of the game, to compare the yard with. It keeps running totals where the yard
// keeps stories, and shares only the cast's tables with it, so don't merge the two.
import random { Rng }
import ./anatomy { Socket }
import ./cast { Chore, Mood, Pattern, Turn, Who, Word }
import ./dreams { Dream, Pennant }
import ./happening { Aside, Chance, Happening, Shift, Trade, Work }
import ./keepsakes { Find, Keepsake }
import ./limb { Name }
import ./yard { Debt, Yard }

type Step =
  | feed(Who)
  | work(Size, Chore, Who?)
  | trade(Size, Size)
  | lend(Size, Size)
  | give_back(Who)
  | dream(Who)
  | shift(Who, Socket, Socket)
  | bud(Who)
  | befall(Chance)

data Part { name: Name, practice: [Int; 3], drops: [Int; 4], lessons: List<(Who, Chore)> = [] }
data Body { mood: Mood, belly: Int, hearts: Int, grown_at: Int = 0, dreams: Int = 0 }

// A lent limb and its stand-in, and where in `worn` each came from.
data Iou {
  lent: Size,
  stand_in: Size,
  lent_from: Int,
  stand_in_from: Int,
  has_served: Bool = false,
}

// `worn` has the limb in each socket, four to a creature.
data Model {
  parts: List<Part>,
  worn: List<Size>,
  bodies: List<Body>,
  debts: List<Debt>,
  finds: List<Find> = [],
  moment: Int = 0,
  ious: List<Iou> = [],
  pennants: List<Pennant> = [],
}

fn first_morning() -> Model {
  var parts =
    Pattern.all.map(pattern => Part { name: Name { pattern }, practice: [0; 3], drops: [0; 4] })
  for edit part in parts { part.drops[Int(part.name.pattern.mood)] = 2 }
  bodies = [
    (Mood.calm, 4, 1),
    (:cheery, 1, 1),
    (:glum, 3, 0),
    (:grumpy, 3, 0),
    (:cheery, 4, 1),
  ].map(((mood, belly, hearts)) => Body { mood, belly, hearts })
  debts: List<Debt> = [Debt { from: :brack, to: :wimple, word: :sorry }]
  Model { parts, worn: List<Size>.filled_by(20, id => id), bodies, debts }
}

fn Part.mood(self) -> Mood { Mood.all.sorted_by(mood => -@drops[Int(mood)])[0] }

fn Body.eat(edit self, who: Who) {
  @belly = 4
  if @mood != :glum { @mood = who.temperament }
}

fn Body.tire(edit self) {
  if @belly > 0 { @belly -= 1 }
  if @belly == 0 and @mood != :glum { @mood = :grumpy }
}

fn Model.socket(self, id: Size) -> Int { @worn.find(id) else panic("every limb is worn") }

fn Model.wearer(self, id: Size) -> Who { Who.all[@socket(id) / 4] }

fn Model.can_eat(self, who: Who) -> Bool {
  kinds = @worn[4 * Int(who)..][..4].map(id => @parts[id].name.pattern.kind)
  kinds[..2].any(
    arm => kinds[2..].any(leg => arm.grips and leg.stands and arm.length + leg.length > 3)
  )
}

fn Model.send_home(edit self, iou: Iou) {
  @worn[iou.lent_from] = iou.lent
  @worn[iou.stand_in_from] = iou.stand_in
}

// Everyone can eat now, and could if every loan were given back.
fn Model.is_fed(self) -> Bool {
  var later = copy self
  for iou in @ious { later.send_home(iou) }
  Who.all[..@bodies.size].all(who => @can_eat(who) and later.can_eat(who))
}

fn Model.owe(edit self, from: Who, to: Who, word: Word) {
  if not @debts.has(Debt { from, to, word }) { @debts.push(Debt { from, to, word }) }
}

fn Model.bother(edit self, who: Who, other: Who) {
  if @bodies[Int(other)].mood != :glum { @bodies[Int(other)].mood = :grumpy }
  @owe(who, other, :sorry)
}

fn Model.work(edit self, id: Size, chore: Chore, bystander: Who?) -> Happening? {
  (who, was) = (@wearer(id), copy @parts[id])
  lessons = was.lessons.count(lesson => lesson == (who, chore))
  if lessons == 3 or @bodies[Int(who)].belly == 0 { return none }

  points = if who.knack == chore { 2 } else { 1 }
  @parts[id].practice[Int(chore)] += points
  @parts[id].drops[Int(@bodies[Int(who)].mood)] += 1
  @parts[id].lessons.push((who, chore))
  @bodies[Int(who)].tire()

  var aside: Aside? = none
  if bystander is some(other) {
    if was.practice[Int(chore)] < 5 or was.mood() == :grumpy {
      aside = :bothered(other)
      @bother(who, other)
    } else {
      aside = :delighted(other)
      @bodies[Int(other)].mood = :cheery
      @owe(other, who, :thanks)
    }
  }

  (limb, practice) = (was.name, @parts[id].practice[Int(chore)])
  earlier = @finds.count(find => find.keepsake.chore == chore)
  is_lucky = practice >= [1, 5, 10, 15, Int.max_value()][earlier]
  found = if is_lucky { some(Keepsake.all[4 * Int(chore) + earlier]) } else { none }
  if found is some(keepsake) {
    @finds.push(Find { keepsake, limb, who, day: @moment / 16 + 1 })
  }

  :worked(Work { who, limb, chore, points, practice, aside, found })
}

// Swaps two limbs, which soak up their wearers' moods, and says hello.
fn Model.exchange(edit self, given: Size, taken: Size) -> Trade? {
  (speaker, listener, mood) = (@wearer(given), @wearer(taken), @parts[given].mood())
  if @ious.any(iou => [given, taken].any(id => id == iou.lent or id == iou.stand_in)) {
    return none
  }

  @worn.swap(@socket(given), @socket(taken))
  if speaker == listener or not @is_fed() { return none }

  @parts[given].drops[Int(@bodies[Int(speaker)].mood)] += 1
  @parts[taken].drops[Int(@bodies[Int(listener)].mood)] += 1
  Trade {
    speaker,
    listener,
    given: @parts[given].name,
    taken: @parts[taken].name,
    word: :hello,
    mood,
  }
}

fn Model.give_hearts(edit self, trade: Trade) {
  for who in [trade.speaker, trade.listener] {
    if @bodies[Int(who)].hearts < 3 { @bodies[Int(who)].hearts += 1 }
  }
}

fn Model.trade(edit self, given: Size, taken: Size) -> Happening? {
  (speaker, listener) = (@wearer(given), @wearer(taken))
  owed = @debts.filter(debt => (debt.from, debt.to) == (speaker, listener)).map(debt => debt.word)
  word: Word = match (owed.has(:sorry), @bodies[Int(listener)].mood, owed.has(:thanks)) {
    (true, _, _) => :sorry
    (_, :glum, _) => :comfort
    (_, _, true) => :thanks
    else => :hello
  }

  @debts.retain(debt => (debt.from, debt.to, debt.word) != (speaker, listener, word))
  trade = try @exchange(given, taken)
  if word != :hello and trade.mood != :glum { @give_hearts(trade) }
  :traded(Trade { ..trade, word })
}

fn Model.lend(edit self, lent: Size, stand_in: Size) -> Happening? {
  bound = @ious.flat_map(iou => [@wearer(iou.lent), @wearer(iou.stand_in)])
  if bound.has(@wearer(lent)) or bound.has(@wearer(stand_in)) { return none }

  iou = Iou { lent, stand_in, lent_from: @socket(lent), stand_in_from: @socket(stand_in) }
  trade = try @exchange(lent, stand_in)
  @ious.push(iou)
  :traded(Trade { ..trade, word: :lend, terms: :loan })
}

fn Model.give_back(edit self, who: Who) -> Happening? {
  at = try @ious.find_where(iou => @wearer(iou.lent) == who)
  iou = @ious.remove(at)
  trade = @exchange(iou.lent, iou.stand_in) else panic("a loan can always be given back")
  @send_home(iou)
  if iou.has_served { @give_hearts(trade) }
  :traded(Trade {
    ..trade,
    word: if iou.has_served { :thanks } else { :give_back },
    terms: :giving_back,
  })
}

const makes = ["claw paw flipper", "tentacle twig wing spring", "hand hoof boot stilt"]

fn Model.dream(edit self, who: Who) -> Happening? {
  at = try @ious.find_where(iou => @wearer(iou.lent) == who)
  (iou, done) = (copy @ious[at], @bodies[Int(who)].dreams)
  (part, chore) = (copy @parts[iou.lent], (Int(who.knack) + done) % 3)
  is_fit =
    makes[chore].contains(part.name.pattern.kind.noun) and part.practice[chore] >= 5 * (done + 1)
  if done == 3 or not is_fit or @bodies[Int(who)].belly == 0 { return none }

  @bodies[Int(who)].belly -= 1
  @bodies[Int(who)].dreams += 1
  @parts[iou.lent].drops[Int(Mood.cheery)] += 1
  @ious[at].has_served = true
  dream = Dream { who, turn: Turn.all[done] }
  pennant = Pennant { dream, limb: part.name, lender: @wearer(iou.stand_in), moment: @moment }
  @pennants.push(pennant)
  :dreamed(pennant)
}

fn Model.shift(edit self, who: Who, from: Socket, to: Socket) -> Happening? {
  (here, there) = (4 * Int(who) + Int(from), 4 * Int(who) + Int(to))
  (moved, other) = (@parts[@worn[here]].name, @parts[@worn[there]].name)
  kept = @ious.flat_map(iou => [iou.lent_from, iou.stand_in_from])
  if here == there or kept.has(here) or kept.has(there) { return none }

  @worn.swap(here, there)
  if not @is_fed() { return none }
  :shifted(Shift { who, moved, from, to, other })
}

fn Model.bud(edit self, parent: Who) -> Happening? {
  baby = try Who.all.get(@bodies.size)
  if @bodies[Int(parent)].hearts < 3 or @moment < @bodies[Int(parent)].grown_at { return none }

  for socket in 0..4 {
    var part = copy @parts[@worn[4 * Int(parent) + socket]]
    while @parts.any(other => other.name == part.name) { part.name.edition += 1 }
    @worn.push(@parts.size)
    @parts.push(part)
  }

  @bodies[Int(parent)].hearts = 0
  @bodies.push(Body { mood: baby.temperament, belly: 2, hearts: 0, grown_at: @moment + 32 })
  :budded(parent, baby)
}

fn Model.befall(edit self, chance: Chance) -> Happening? {
  match chance {
    :clouded(who) => @bodies[Int(who)].mood = :glum
    :swayed(_, _, _) => {}
    :tripped(who, other) => @bother(who, other)
    :shared(from, to) => {
      @bodies[Int(to)].eat(to)
      @owe(to, from, :thanks)
    }
  }

  :befell(chance)
}

fn Model.feed(edit self, who: Who) -> Happening? {
  if @bodies[Int(who)].belly == 4 { return none }
  @bodies[Int(who)].eat(who)
  :ate(who)
}

// Returns none if the step is refused.
fn Model.after(take self, step: Step) -> (Model, Happening)? {
  happening = try match step {
    :feed(who) => @feed(who)
    :work(id, chore, bystander) => @work(id, chore, bystander)
    :trade(given, taken) => @trade(given, taken)
    :lend(given, taken) => @lend(given, taken)
    :give_back(who) => @give_back(who)
    :dream(who) => @dream(who)
    :shift(who, from, to) => @shift(who, from, to)
    :bud(who) => @bud(who)
    :befall(chance) => @befall(chance)
  }

  @moment += 1
  if @moment % 16 == 0 {
    for edit body in @bodies { body.tire() }
  }

  // These three keep their new mood, whatever the night has done.
  if step is :dream(who) { @bodies[Int(who)].mood = :cheery }
  if step is :befall(:swayed(who, _, mood)) { @bodies[Int(who)].mood = mood }
  if happening is :traded(trade) { @bodies[Int(trade.listener)].mood = trade.mood }
  (self, happening)
}

fn take_step(edit yard: Yard, step: Step) {
  match step {
    :feed(who) => yard.feed(who)
    :work(id, chore, bystander) => yard.work(id, chore, bystander)
    :trade(given, taken) => yard.trade(given, taken)
    :lend(given, taken) => yard.lend(given, taken)
    :give_back(who) => yard.give_back(who)
    :dream(who) => yard.live_dream(who)
    :shift(who, from, to) => yard.shift(who, from, to)
    :bud(who) => yard.bud(who)
    :befall(chance) => yard.befall(chance)
  }
}

// Most steps go to a twig, a paw and a boot, so that they use up their lessons, find the keepsakes,
// and grow fit for every sort of dream.
fn any_step(model: Model, edit dice: Rng) -> Step {
  id: Size = if dice.chance(0.7) { [0, 1, 3][dice.below(3)] } else { dice.below(model.parts.size) }
  who = model.wearer(id)
  other = Who.all[(Int(who) + 1 + dice.below(model.bodies.size - 1)) % model.bodies.size]
  match dice.below(36) {
    0..=5 => :work(id, Chore.all[dice.below(3)], if dice.chance(0.5) { other } else { none })
    6..=11 => :trade(id, dice.below(model.parts.size))
    12..=13 => :feed(who)
    14..=15 => :bud(other)
    16 => :befall(:clouded(other))
    17 => :befall(:tripped(who, other))
    18 => :befall(:shared(other, who))
    19..=22 => :lend(id, dice.below(model.parts.size))
    23..=24 => :give_back(who)
    25 => :give_back(other)
    26..=30 => :dream(who)
    31..=34 => :shift(who, Socket.all[dice.below(4)], Socket.all[dice.below(4)])
    else => :befall(:swayed(who, model.parts[id].name, Mood.all[dice.below(4)]))
  }
}

fn expect_alike(yard: Yard, model: Model) {
  expect yard.creatures.map(it => (it.mood, Int(it.belly), Int(it.hearts)))
    == model.bodies.map(it => (it.mood, it.belly, it.hearts))
  expect yard.troupe.outfits.flat_map(outfit => outfit) == model.worn
  expect yard.debts == model.debts and yard.finds == model.finds and yard.pennants == model.pennants
  expect yard.loans.map(it => (it.lent, it.stand_in))
    == model.ious.map(it => (it.lent, it.stand_in))
}

// Returns the yard that the steps end in.
fn compare(seed: u32, steps: Int) -> Yard {
  var yard = Yard(), model = first_morning(), dice = random.new(seed)
  for _ in 0..steps {
    step = any_step(model, edit dice)
    if model.after(step) is some((next, happening)) {
      expect take_step(edit yard, step) succeeds
      expect yard.diary.last()?.happening == happening
      model = next
    } else {
      expect take_step(edit yard, step) fails
    }

    expect_alike(yard, model)
  }

  for id, limb in yard.troupe.limbs {
    part = model.parts[id]
    expect limb.name == part.name and limb.mood() == part.mood()
    expect Chore.all.map(chore => limb.practice(chore)) == part.practice
    expect Mood.all.map(mood => limb.drops(mood)) == part.drops
  }

  yard
}

test "the yard agrees with the plain version, whatever happens" (seed: u32) {
  _ = compare(seed, 200)
}

test "they still agree once the yard is full, every keepsake is found, and third dreams come true" {
  // About one game in three gets as far as a third dream, and these are the first that do.
  yard = compare(each(2, 4, 11), 4000)
  expect yard.creatures.size == 10 and yard.finds.size == 12
  expect every turn in Turn.all { yard.pennants.any(pennant => pennant.dream.turn == turn) }
}
