// Several windows on one yard, and windows that are out of date.
import json
import test_tabs { BrowserTab, css, open_tab, wait }
import ./helpers {
  caption, drawn, fill_tansys_hearts, out_of_date, pick, pick_limb, pips, propose, save_unheard,
  saved_yard, start_over,
}
import ./rules/actions
import ./rules/cast { Pattern, Who }
import ./rules/limb { Name }
import ./rules/troupe { LimbId }
import ./rules/wishes
import ./rules/yard { Yard }

with test_tabs

test "a second tab sees the same yard" {
  (first, second) = (open_tab("/"), open_tab("/"))
  first.click("Feed")
  expect pips(second, "belly") == 4
}

test "a tab that's out of date adds its action to the newest yard" {
  tab = open_tab("/")
  var newer = Yard()
  newer.trade(Int(Pattern.mitten), Int(Pattern.sigh))
  save_unheard(tab, newer)
  tab.click("Feed")
  newer.feed(:tansy)
  expect saved_yard(tab) == newer and not tab.is_visible(out_of_date)
}

test "a tab that's out of date can't make a trade that would now starve somebody" {
  tab = open_tab("/")
  propose(tab, "Tansy", "Flit", "Odo", "Noodle")
  var newer = Yard()
  newer.trade(Int(Pattern.drizzle), Int(Pattern.sigh))
  save_unheard(tab, newer)
  tab.click("Swap")
  expect tab.is_visible(out_of_date) and saved_yard(tab) == newer
  expect drawn(tab, "odo") == ["Noodle", "Sigh", "Flip", "Flop"]
}

test "a tab that's out of date can't trade the limb of a baby who's gone" {
  tab = open_tab("/")
  fill_tansys_hearts(tab)
  tab.click("Bud")
  propose(tab, "Pip", "Flop II", "Wimple", "Sigh")
  save_unheard(tab, Yard())
  tab.click("Swap")
  expect tab.is_visible(out_of_date) and saved_yard(tab) == Yard()
  expect tab.count(css("dialog")) == 0 and tab.count(css(".picture .limb")) == 20
}

test "a tab that's out of date doesn't trade for creatures that its dialog didn't show" {
  tab = open_tab("/")
  propose(tab, "Tansy", "Flit", "Odo", "Flop")
  var newer = Yard()
  newer.trade(Int(Pattern.flit), Int(Pattern.sigh))
  newer.trade(Int(Pattern.flop), Int(Pattern.mitten))
  save_unheard(tab, newer)
  tab.click("Swap")
  expect caption(tab).contains("trading Flop for Mitten")
  expect tab.is_visible(out_of_date) and saved_yard(tab) == newer
}

test "a lesson for an old baby's limb doesn't go to a new baby's" {
  tab = open_tab("/")
  fill_tansys_hearts(tab)
  tab.click("Bud")
  pick(tab, "Pip")
  pick_limb(tab, "Flop II")

  // In the new yard, Tansy buds while wearing Sigh.
  var newer = Yard()
  for _ in 0..3 {
    newer.trade(newer.troupe.outfit(:tansy)[0], newer.troupe.outfit(:odo)[3])
  }

  newer.trade(Int(Pattern.flop), Int(Pattern.sigh))
  newer.bud(:tansy)
  save_unheard(tab, newer)
  tab.click("Dig")
  expect caption(tab).starts_with("Tansy buds!")
  expect tab.is_visible(out_of_date) and saved_yard(tab) == newer
}

test "two tabs that arrange trades at once both get theirs" {
  (first, second) = (open_tab("/"), open_tab("/"))
  propose(first, "Tansy", "Flit", "Odo", "Flop")
  propose(second, "Odo", "Flip", "Wimple", "Sigh")
  second.click("Swap")
  expect first.is_disabled("Swap")
  first.click("Drizzle")
  first.click("Swap")
  wait(5s)
  for tab in [first, second] {
    expect drawn(tab, "odo") == ["Noodle", "Flit", "Sigh", "Flop"]
    expect drawn(tab, "tansy")[0] == "Drizzle" and drawn(tab, "wimple")[1] == "Flip"
  }
}

test "three tabs that potter at once lose none of each other's happenings" {
  set_time_limit(120s)
  tabs = [open_tab("/"), open_tab("/"), open_tab("/")]
  for tab in tabs { tab.show() }
  wait(1h)
  expect saved_yard(tabs[0]).moment == 3 * 24
  for tab in tabs { expect drawn(tab, "odo") == drawn(tabs[0], "odo") }
}

test "a copy's biography closes for good when another tab starts a new yard" {
  (tab, other) = (open_tab("/"), open_tab("/"))
  fill_tansys_hearts(tab)
  tab.click("Bud")
  pick(other, "Pip")
  other.click("Biography")
  expect other.is_visible("The life of Flop II")
  start_over(tab)
  fill_tansys_hearts(tab)
  tab.click("Bud")
  expect drawn(other, "pip")[0] == "Flop II" and other.count(css("dialog")) == 0
}

// Lets the creatures live by themselves for a while, and have one baby.
fn lived_in(take yard: Yard, turns: Int, seed: Int) -> Yard {
  for turn in 0..turns {
    actions.play(edit yard, :wait, u32(100 * seed + turn))
    parent = yard.troupe.everyone().first_where(who => yard.refusal_to_bud(who) is none)
    if yard.creatures.size == 5 and parent is some(who) { yard.bud(who) }
  }

  yard
}

// The limbs that took part in the latest happening, and who wore each as it began.
fn took_part(yard: Yard) -> List<(Name, Who)> {
  match yard.diary.last()?.happening {
    some(:worked(work)) => [(work.limb, work.who)]
    some(:traded(trade)) => [(trade.given, trade.speaker), (trade.taken, trade.listener)]
    some(:budded(parent, _)) => on_show(yard, yard.troupe.outfit(parent))
    else => []
  }
}

fn on_show(yard: Yard, ids: [LimbId]) -> List<(Name, Who)> {
  ids.map(id => (yard.troupe.limbs[id].name, yard.troupe.wearer(id)))
}

type Press = dig | swap | bud | wish_to_bud

// Gets ready for a press, and returns its button and the limbs that the page shows for it.
fn prepare(tab: BrowserTab, yard: Yard, who: Who, press: Press) -> (Text, List<LimbId>)? {
  troupe = yard.troupe
  pick(tab, who.title)
  match press {
    :dig => {
      id = try troupe.outfit(who).first_where(id => yard.refusal_to_work(id, :dig) is none)
      pick_limb(tab, troupe.limbs[id].name.title())
      ("Dig", [id])
    }
    :swap => {
      friend = Who.all[(Int(who) + 1) % yard.creatures.size]
      (given, taken) = wishes.agreeable_trades(yard, who, friend)[0]
      (gift, other) = (troupe.limbs[given].name.title(), troupe.limbs[taken].name.title())
      propose(tab, who.title, gift, friend.title, other)
      ("Swap", [given, taken])
    }
    :bud | :wish_to_bud => {
      if yard.refusal_to_bud(who) is not none { return none }
      (if press == :bud { "Bud" } else { "Let {who.title} bud" }, copy troupe.outfit(who))
    }
  }
}

test "whatever a tab has missed, a press is done to the limbs and wearers it showed, or refused" {
  set_time_limit(120s)
  press = each(Press.all)
  tab = open_tab("/")
  tab.click("Pause")
  var done = 0, refused = 0
  for seed in 0..4 {
    seen = lived_in(Yard(), 40, seed)

    // It has missed a few happenings, or a whole new yard.
    newer = if seed < 3 { lived_in(seen, 2 + 2 * seed, 9) } else { lived_in(Yard(), 40, 9) }
    for who in seen.troupe.everyone() {
      tab.store(:local, "yard", json.encode(seen))
      (button, ids) = prepare(tab, seen, who, press) else continue
      save_unheard(tab, newer)
      tab.click(button)
      if saved_yard(tab) == newer {
        expect tab.is_visible(out_of_date)
        refused += 1
      } else {
        expect took_part(saved_yard(tab)) == on_show(seen, ids)
        done += 1
      }

      wait(6s)
    }
  }

  expect done > 0 and refused > 0
}
