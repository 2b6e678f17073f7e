// Loans, as the player makes them and sees them.
import test_tabs { BrowserTab, css, wait }
import ./helpers {
  caption, drawn, fill_tansys_hearts, hearts, lend, listed, open_paused, pick, pick_limb, pips,
  propose, saved_yard, trade,
}

with test_tabs

// All that the dialog says about the trade.
fn verdicts(tab: BrowserTab) -> List<Text> {
  tab.texts(css(".verdicts p")).filter(text => text != "")
}

// The classes of the ribbon that a limb is drawn with in the yard.
fn ribbon(tab: BrowserTab, limb: Str) -> Text? {
  target = css(".picture [data-limb='{limb}'] .ribbon")
  if tab.count(target) == 0 { none } else { tab.attribute(target, "class") }
}

fn is_refused(tab: BrowserTab) -> Bool { tab.is_disabled("Swap") and tab.is_disabled("Lend") }

test "a limb is lent and given back, and both cards say who has whose" {
  tab = open_paused()
  propose(tab, "Mossop", "Mitten", "Brack", "Pinch")
  expect verdicts(tab) == [
    "Both agree. Brack will catch Mitten’s calm mood.",
    "Or Mossop can say “Borrow mine,” and lend Mitten, with Pinch as a stand-in.",
  ]
  tab.click("Lend")
  expect caption(tab)
    == "“Borrow mine,” says Mossop to Brack, by lending Mitten, and wearing Pinch as a stand-in. "
      + "Brack settles into Mitten’s calm."
  for name in ["Mossop", "Brack"] {
    pick(tab, name)
    expect tab.texts(css(".loan span:first-child"))
      == ["Brack has Mossop’s Mitten on loan, and Mossop has Brack’s Pinch as a stand-in."]
    expect tab.is_visible("Give it back") == (name == "Brack")
  }

  tab.click("Give it back")
  expect caption(tab)
    == "“All yours again,” says Brack to Mossop, by giving Mitten back, and taking Pinch home. "
      + "Mossop settles into Mitten’s calm."
  expect listed(tab) == ["Pinch", "Knuckles", "Clip", "Clop"] and tab.count(css(".loan")) == 0
}

test "a borrowed limb wears a ribbon in its lender's color, whoever grew it, until it's given back" {
  tab = open_paused()
  trade(tab, "Mossop", "Mitten", "Wimple", "Sigh")
  lend(tab, "Wimple", "Mitten", "Brack", "Pinch")
  wait(5s)
  expect ribbon(tab, "Mitten") == "ribbon dye-wimple" and tab.count(css(".picture .ribbon")) == 1
  expect tab.count(css(".outfit [aria-pressed=true] .ribbon.dye-wimple")) == 1
  tab.click("Give it back")
  wait(5s)
  expect tab.count(css(".ribbon")) == 0
}

test "a loan ties up its two limbs and its two creatures, and the dialog says why" {
  tab = open_paused()
  lend(tab, "Odo", "Noodle", "Tansy", "Flit")
  held = "so it can’t be traded or lent until the loan is given back."
  tab.click("Trade it")
  expect is_refused(tab) and verdicts(tab)[0] == "Noodle is on loan, {held}"
  tab.click("Never mind")
  for (speaker, given, listener, taken, said) in [
    ("Tansy", "Noodle", "Wimple", "Dainty", "Noodle is on loan, {held}"),
    ("Odo", "Flit", "Wimple", "Sigh", "Flit is a stand-in, {held}"),
    ("Wimple", "Sigh", "Odo", "Flit", "Flit is a stand-in, {held}"),
  ] {
    propose(tab, speaker, given, listener, taken)
    expect is_refused(tab) and verdicts(tab)[0] == said
    tab.click("Never mind")
  }

  for (name, limb) in [("Odo", "Flop"), ("Tansy", "Lanky")] {
    propose(tab, name, limb, "Wimple", "Stomp")
    expect tab.is_disabled("Lend") and not tab.is_disabled("Swap")
    expect verdicts(tab)[1] == "{name} is already in a loan, so it can’t lend."
    tab.click("Never mind")
    propose(tab, "Wimple", "Stomp", name, limb)
    expect tab.is_disabled("Lend") and not tab.is_disabled("Swap")
    expect verdicts(tab)[1] == "{name} is already in a loan, so it can’t borrow."
    tab.click("Never mind")
  }

  lend(tab, "Mossop", "Mitten", "Brack", "Pinch")
  expect listed(tab)[0] == "Mitten"

  propose(tab, "Tansy", "Snip", "Wimple", "Sigh")
  expect is_refused(tab)
    and verdicts(tab)[0]
      == "Tansy won’t agree. Its reach would be 6 now, but 3 with Flit back, and the berries need 4."
  tab.click("Never mind")
  trade(tab, "Tansy", "Lanky", "Wimple", "Stomp")
  pick(tab, "Tansy")
  tab.click("Give it back")
  expect listed(tab) == ["Flit", "Snip", "Tiptoe", "Stomp"]
}

test "a loan's two creatures can swap other limbs with each other, if both could still eat" {
  tab = open_paused()
  lend(tab, "Odo", "Noodle", "Tansy", "Flit")
  propose(tab, "Tansy", "Snip", "Odo", "Drizzle")
  expect is_refused(tab)
    and verdicts(tab) == [
      "Odo won’t agree, since it would fall 2 notches short of the berries.",
      "Tansy is already in a loan, so it can’t lend.",
    ]
  tab.click("Never mind")

  trade(tab, "Tansy", "Lanky", "Odo", "Flop")
  pick(tab, "Tansy")
  tab.click("Give it back")
  expect hearts(tab, "Tansy") == 2 and listed(tab) == ["Flit", "Snip", "Tiptoe", "Flop"]
  expect hearts(tab, "Odo") == 1 and listed(tab) == ["Noodle", "Drizzle", "Flip", "Lanky"]
}

test "the dialog says so when a loan leaves nothing that could be given for a limb" {
  tab = open_paused()
  lend(tab, "Odo", "Noodle", "Tansy", "Flit")
  pick_limb(tab, "Snip")
  tab.click("Trade it")
  tab.click("Trade with Odo")
  expect tab.texts(css(".refused b")) == ["Noodle", "Flit", "Drizzle", "Flip", "Flop"]
  expect verdicts(tab)[0]
    == "Whatever Odo is free to give for Snip, somebody couldn’t reach the berries, "
      + "now or once a loan is given back. Try another limb or friend."
}

test "a loan falls due after sixteen more happenings, and the creatures then give it back" {
  tab = open_paused()
  lend(tab, "Odo", "Noodle", "Tansy", "Flit")
  for left in reverse 1..=16 {
    expect not tab.is_visible("Help Tansy give Noodle back")
    expect tab.texts(css(".term")) == ["It falls due in {left.with_noun("moment", "moments")}."]
    tab.click("Wait a moment")
    troupe = saved_yard(tab).troupe
    expect [troupe.names_on(:tansy)[0].title(), troupe.names_on(:odo)[0].title()]
      == ["Noodle", "Flit"]
  }

  expect tab.is_visible("Help Tansy give Noodle back") and tab.is_visible("It’s due back.")
  tab.click(each("Wait a moment", "Help Tansy give Noodle back"))
  expect caption(tab).starts_with("“All yours again,” says Tansy to Odo, by giving Noodle back")
  expect listed(tab)[0] == "Flit" and not tab.is_visible("Help Tansy give Noodle back")
}

test "a baby's copy of a borrowed limb is its own" {
  tab = open_paused()
  fill_tansys_hearts(tab)
  lend(tab, "Odo", "Noodle", "Tansy", "Flop")
  expect pips(tab, "hearts") == 3
  tab.click("Bud")
  wait(5s)
  expect ribbon(tab, "Noodle") == "ribbon dye-odo" and ribbon(tab, "Noodle II") is none
  pick(tab, "Pip")
  expect listed(tab)[0] == "Noodle II" and tab.count(css(".loan")) == 0
  propose(tab, "Pip", "Noodle II", "Wimple", "Sigh")
  expect not tab.is_disabled("Swap") and not tab.is_disabled("Lend")
  tab.click("Never mind")
  pick(tab, "Tansy")
  tab.click("Give it back")
  wait(5s)
  expect [drawn(tab, "odo")[0], drawn(tab, "tansy")[0], drawn(tab, "pip")[0]]
    == ["Noodle", "Flop", "Noodle II"]
}
