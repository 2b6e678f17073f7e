// Steps and questions that the page's tests share.
import json
import test_tabs { BrowserTab, css, open_blank_tab, open_tab, role }
import ./art/ground
import ./rules/actions
import ./rules/cast { Chore, Pattern, Who }
import ./rules/troupe { LimbId }
import ./rules/yard { Yard }

pub const out_of_date = "The yard has just changed, so that can’t be done now."
pub const unsaved_warning = "This yard isn’t being saved, so a reload will lose what happens now."

pub fn pick(tab: BrowserTab, name: Str) { tab.click(role(:tab, name)) }

fn only_text(tab: BrowserTab, selector: Str) -> Text {
  texts = tab.texts(css(selector))
  expect texts.size == 1
  texts[0]
}

pub fn caption(tab: BrowserTab) -> Text { only_text(tab, ".caption") }

pub fn alerts(tab: BrowserTab) -> List<Text> { tab.texts(role(:alert)) }

pub fn picked_creature(tab: BrowserTab) -> Text { only_text(tab, ".care h2") }

pub fn picked_limb(tab: BrowserTab) -> Text { only_text(tab, ".outfit [aria-pressed=true] b") }

// The picked creature's mood.
pub fn mood(tab: BrowserTab) -> Text { only_text(tab, ".care h2 + .mood") }

// What the trade dialog says about the swap.
pub fn verdict(tab: BrowserTab) -> Text { only_text(tab, ".verdict") }

pub fn listed_wishes(tab: BrowserTab) -> List<Text> { tab.texts(css(".minds button")) }

// Turns the album to the diary, and returns what it tells, with the latest first.
pub fn diary(tab: BrowserTab) -> List<Text> {
  pick(tab, "Diary")
  tab.texts(css(".diary span"))
}

// The limbs on the card.
pub fn listed(tab: BrowserTab) -> List<Text> { tab.texts(css(".outfit b")) }

// The limbs that a creature is drawn with in the yard.
pub fn drawn(tab: BrowserTab, who: Str) -> List<Text> {
  List.filled_by(4, i => {
    limb = css(".picture [data-who={who}] .limb:nth-child({i + 2})")
    tab.attribute(limb, "data-limb") else "nothing"
  })
}

pub fn pips(tab: BrowserTab, kind: Str) -> Int { tab.count(css(".care .{kind} .filled")) }

// Picks a creature, and counts the hearts on its card.
pub fn hearts(tab: BrowserTab, name: Str) -> Int {
  pick(tab, name)
  pips(tab, "hearts")
}

pub fn pick_limb(tab: BrowserTab, name: Str) { tab.click(css(".outfit b", text: name)) }

// Opens the trade dialog and fills it in, but doesn't confirm it.
pub fn propose(tab: BrowserTab, speaker: Str, given: Str, listener: Str, taken: Str) {
  pick(tab, speaker)
  pick_limb(tab, given)
  tab.click("Trade it")
  tab.click("Trade with {listener}")
  tab.click(css(".offers b", text: taken))
}

pub fn trade(tab: BrowserTab, speaker: Str, given: Str, listener: Str, taken: Str) {
  propose(tab, speaker, given, listener, taken)
  tab.click("Swap")
}

pub fn lend(tab: BrowserTab, lender: Str, lent: Str, borrower: Str, stand_in: Str) {
  propose(tab, lender, lent, borrower, stand_in)
  tab.click("Lend")
}

pub fn begin_shift(tab: BrowserTab, who: Str, limb: Str) {
  pick(tab, who)
  pick_limb(tab, limb)
  tab.click("Move it")
}

pub fn shift(tab: BrowserTab, who: Str, limb: Str, socket: Str) {
  begin_shift(tab, who, limb)
  tab.click(css(".sockets b", text: socket))
}

pub fn ask_to_start_over(tab: BrowserTab) {
  tab.click("How it works")
  tab.click("Start a new yard")
}

pub fn start_over(tab: BrowserTab) {
  ask_to_start_over(tab)
  tab.click("Start over")
}

// Mossop digs three times with a limb, which then has 6.
pub fn practice_digging(tab: BrowserTab, limb: Str) {
  pick(tab, "Mossop")
  pick_limb(tab, limb)
  for _ in 0..3 { tab.click("Dig") }
}

pub fn open_paused() -> BrowserTab {
  tab = open_tab("/")
  tab.click("Pause")
  tab
}

// The picked limb's practice in digging, climbing and drumming.
pub fn skills(tab: BrowserTab) -> List<Text> { tab.texts(css(".chores .skill b")) }

// Tansy earns two hearts by comforting Odo twice, and ends up wearing Flop.
pub fn fill_tansys_hearts(tab: BrowserTab) {
  trade(tab, "Tansy", "Flit", "Odo", "Flop")
  trade(tab, "Tansy", "Flop", "Odo", "Flit")
  trade(tab, "Tansy", "Flit", "Odo", "Flop")
  pick(tab, "Tansy")
  pick_limb(tab, "Flop")
}

// A yard that has lived by itself for a long time, and has budded whenever it could.
pub fn old_yard(turns: Int) -> Yard {
  var yard = Yard()
  for turn in 0..turns {
    luck = u32(turn)
    parent = yard.troupe.everyone().first_where(who => yard.refusal_to_bud(who) is none)
    if parent is some(who) { actions.play(edit yard, actions.budding(yard, who), luck) }
    actions.play(edit yard, :wait, luck)

    // The first three limbs each take every lesson that they can in one chore.
    chore = Chore.all[turn % 3]
    if yard.refusal_to_work(Int(chore), chore) is none {
      actions.play(edit yard, :work(yard.troupe.worn(Int(chore)), chore), luck)
    }
  }

  yard
}

// The arm that a creature can best do without.
fn weaker_arm(yard: Yard, who: Who) -> LimbId {
  build = yard.troupe.build(who)
  yard.troupe.outfit(who)[if build[0].as_arm() <= build[1].as_arm() { 0 } else { 1 }]
}

fn pass_on(edit yard: Yard, id: LimbId, to: Who) {
  if yard.troupe.wearer(id) != to { yard.trade(id, weaker_arm(yard, to)) }
}

// A yard of ten that has played its way to all thirty dreams, and to all twelve keepsakes.
pub fn yard_of_dreams() -> Yard {
  var yard = Yard()
  while yard.creatures.size < 10 {
    yard.befall(:tripped(:mossop, :wimple))
    yard.trade(yard.troupe.outfit(:mossop)[3], yard.troupe.outfit(:wimple)[3])
    if yard.refusal_to_bud(:mossop) is none { yard.bud(:mossop) }
  }

  // These are no use as arms, so anyone who wears one as an arm can spare it.
  limbs: List<LimbId> = [Int(Pattern.flop), Int(Pattern.flit), Int(Pattern.lanky)]
  for chore in Chore.all {
    for who in Who.all[..5] {
      pass_on(edit yard, limbs[Int(chore)], who)
      if yard.creature(who).belly < 4 { yard.feed(who) }
      for _ in 0..3 { yard.work(limbs[Int(chore)], chore, none) }
    }
  }

  for _ in 0..3 {
    for who in Who.all {
      id = limbs[Int((yard.dream_of(who) else panic("it has three")).chore())]
      if yard.troupe.wearer(id) == who { pass_on(edit yard, id, Who.all[(Int(who) + 1) % 10]) }
      yard.lend(id, weaker_arm(yard, who))
      if yard.creature(who).belly == 0 { yard.feed(who) }
      yard.live_dream(who)
      yard.give_back(who)
    }
  }

  yard
}

pub fn open_on(save: Str) -> BrowserTab {
  tab = open_blank_tab()
  tab.store(:local, "yard", save)
  tab.visit("/")
  tab
}

pub fn open_with(yard: Yard) -> BrowserTab {
  tab = open_tab("/")
  tab.store(:local, "yard", json.encode(yard))
  tab.reload()
  tab
}

pub fn saved_yard(tab: BrowserTab) -> Yard { json.decode<Yard>(tab.stored(:local, "yard") else "") }

pub fn moments_passed(tab: BrowserTab) -> Int {
  json.decode<Yard>(tab.stored(:local, "yard") else return 0).moment
}

// A tab that's frozen doesn't hear of another's saves, so it goes on showing its old buttons.
pub fn save_unheard(tab: BrowserTab, newer: Yard) {
  tab.store(:local, "yard", json.encode(newer), is_heard: false)
}

// This is in the picture's units.
pub fn middle_of(tab: BrowserTab, target: Str) -> (F64, F64) {
  (frame, box) = (tab.bounding_box(css(".picture")), tab.bounding_box(target))
  scale = ground.width / frame.width
  ((box.x + box.width / 2.0 - frame.x) * scale, (box.y + box.height / 2.0 - frame.y) * scale)
}
