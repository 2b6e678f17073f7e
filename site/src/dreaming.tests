// Dreams, as the player works toward them and sees them come true.
import json
import test_tabs { BrowserTab, css, open_tab, role, wait }
import ./helpers {
  caption, diary, drawn, hearts, lend, listed, mood, open_paused, open_with, out_of_date, pick,
  pick_limb, pips, practice_digging, propose, save_unheard, saved_yard, skills, yard_of_dreams,
}
import ./rules/cast { Who }

with test_tabs

fn prospects(tab: BrowserTab, name: Str) -> Text {
  pick(tab, name)
  tab.texts(css(".prospects")).join("")
}

fn is_dream_offered(tab: BrowserTab) -> Bool {
  expect tab.is_visible("Live the dream") == tab.is_visible("Let Brack live the dream")
  tab.is_visible("Live the dream")
}

test "the card says what the picked limb is made for, and what the creature dreams of" {
  tab = open_paused()
  expect tab.texts(css(".dream :is(h3, p)")) == [
    "Tansy’s first dream is to climb up and tuck the sun in.",
    "It needs a borrowed tentacle, twig, spring or wing with 5 in climbing.",
    "No friend has a practiced climbing limb yet.",
  ]
  for (limb, chore) in [("Flit", "climbing"), ("Snip", "digging"), ("Lanky", "drumming")] {
    pick_limb(tab, limb)
    expect tab.texts(css(".made-for")) == ["Made for {chore}"]
  }
}

test "Brack lives its dream with Mossop's Mitten, and gives it back with thanks" {
  tab = open_paused()
  practice_digging(tab, "Mitten")
  expect skills(tab)[0] == "6 · handy" and not is_dream_offered(tab)
  expect prospects(tab, "Mossop")
    == "Mitten is Mossop’s own, so it doesn’t count. No friend has a practiced digging limb yet."
  expect prospects(tab, "Brack") == "Mossop wears Mitten, which would do."

  lend(tab, "Mossop", "Mitten", "Brack", "Pinch")
  expect hearts(tab, "Mossop") == 1 and hearts(tab, "Brack") == 0
  expect prospects(tab, "Mossop") == "No friend has a practiced digging limb yet."
  expect prospects(tab, "Brack") == "Mitten will do." and is_dream_offered(tab)

  tab.click(each("Live the dream", "Let Brack live the dream"))
  expect caption(tab)
    == "A dream comes true! With Mitten, on loan from Mossop, "
      + "Brack gets to dig a hole to keep a grudge in. Up goes a pennant."
  expect mood(tab) == "cheery" and pips(tab, "belly") == 2
  expect skills(tab)[0] == "6 · handy" and not is_dream_offered(tab)
  expect tab.has_text(css(".dream-need"), "with 10 in climbing.")
  wait(2s)
  expect tab.count(css(".picture .pennant")) == 1
    and tab.count(css(".picture .pennant.dye-brack")) == 1
  tab.click(role(:tab, "Dreams"))
  expect tab.has_text(css(".tally"), "1 of 15 dreams come true.")
  expect tab.texts(css(".dreams :is(b, small)"))
    == ["Brack got to dig a hole to keep a grudge in", "Mitten, lent by Mossop, day 1"]

  tab.click("Give it back")
  expect caption(tab).starts_with("“Thank you,” says Brack to Mossop, by giving Mitten back")
  expect listed(tab)[0] == "Pinch" and hearts(tab, "Brack") == 1 and hearts(tab, "Mossop") == 2
  expect listed(tab)[1] == "Mitten" and tab.is_visible("Help Brack apologize to Wimple")

  pick_limb(tab, "Mitten")
  tab.click("Biography")
  expect tab.texts(css(".chapters li:nth-child(2) :is(h3, p)")) == [
    "On loan to Brack from day 1",
    "Lent by Mossop to Brack, in a trade that said “Borrow mine.” Pinch stood in for it.",
    "Soaked up 2 drops of cheer.",
    "On day 1 it made Brack’s dream come true, which was to dig a hole to keep a grudge in.",
  ]
  tab.click("Close")
  expect diary(tab)[..3].map(told => told.words().list()[..2].join(" "))
    == ["“Thank you,”", "A dream", "“Borrow mine,”"]
}

test "a borrower can teach the limb itself, needs a meal to dream, and needn't dream at all" {
  tab = open_paused()
  lend(tab, "Mossop", "Mitten", "Brack", "Pinch")
  for _ in 0..2 { tab.click("Dig") }
  expect prospects(tab, "Brack").starts_with("Mitten has 4, and needs 1 more.")
    and not is_dream_offered(tab)
  tab.click("Dig")
  expect prospects(tab, "Brack") == "Mitten will do, but Brack is too hungry."
  expect tab.is_disabled("Live the dream") and tab.is_disabled("Let Brack live the dream")
  tab.click("Feed")
  expect not tab.is_disabled("Live the dream") and not tab.is_disabled("Let Brack live the dream")

  tab.click("Give it back")
  expect caption(tab).starts_with("“All yours again,” says Brack to Mossop")
  expect hearts(tab, "Brack") == 0 and hearts(tab, "Mossop") == 1
  pick_limb(tab, "Mitten")
  expect skills(tab)[0] == "6 · handy"
}

test "a twig is no good for a digging dream, however well it digs" {
  tab = open_paused()
  practice_digging(tab, "Old Stick")
  propose(tab, "Mossop", "Old Stick", "Brack", "Pinch")
  expect tab.is_disabled("Lend")
    and tab.texts(css(".reach"))[0] == "Leg 2 + arm 1 = reach 3 (needs 4)"
  expect tab.is_visible("Mossop won’t agree, since it would fall 1 notch short of the berries.")
  tab.click("Knuckles")
  tab.click("Lend")
  expect prospects(tab, "Brack")
    .starts_with("Old Stick won’t do, since a twig is made for climbing.")
  expect not is_dream_offered(tab)
}

test "the card names the nearest limb, and doesn't count on a stand-in or one that's tied up" {
  tab = open_paused()
  pick(tab, "Mossop")
  pick_limb(tab, "Mitten")
  tab.click("Dig")
  expect prospects(tab, "Brack")
    == "No friend’s digging limb is ready. The nearest is Mitten, on Mossop, with 2."
  pick(tab, "Mossop")
  for _ in 0..2 { tab.click("Dig") }
  lend(tab, "Wimple", "Stomp", "Mossop", "Welly")
  expect prospects(tab, "Brack") == "Mossop wears Mitten, which would do once a loan is given back."
  pick(tab, "Mossop")
  tab.click("Give it back")
  lend(tab, "Brack", "Pinch", "Mossop", "Mitten")
  expect prospects(tab, "Brack").starts_with("Mitten is only a stand-in, so it doesn’t count.")
  expect not is_dream_offered(tab)
}

fn open_with_mitten_lent() -> BrowserTab {
  tab = open_paused()
  practice_digging(tab, "Mitten")
  lend(tab, "Mossop", "Mitten", "Brack", "Pinch")
  tab
}

test "the loan, the ribbon, the pennant and the thanks all outlast a reload" {
  tab = open_with_mitten_lent()
  tab.click("Live the dream")
  tab.reload()
  expect tab.count(css(".picture [data-who=brack] [data-limb=Mitten] .ribbon.dye-mossop")) == 1
  expect tab.count(css(".picture .pennant")) == 1
  pick(tab, "Brack")
  tab.click("Give it back")
  expect caption(tab).starts_with("“Thank you,”")
  wait(5s)
  expect tab.count(css(".picture .pennant")) == 1
}

// Both windows show the button, and the second hasn't heard of the first's press. It has storage of
// its own, since that's the only way to keep the news from it.
fn press_in_both(first: BrowserTab, button: Str) {
  second = open_tab("/", browser: "frozen")
  second.store(:local, "yard", json.encode(saved_yard(first)))
  pick(second, "Brack")
  first.click(button)
  save_unheard(second, saved_yard(first))
  second.click(button)
  expect saved_yard(second) == saved_yard(first)
  expect second.is_visible(out_of_date)
  second.close()
}

test "if two windows both press, the dream comes true once, and the limbs go home once" {
  tab = open_with_mitten_lent()
  press_in_both(tab, "Live the dream")
  press_in_both(tab, "Give it back")
  wait(5s)
  expect drawn(tab, "mossop")[1] == "Mitten" and drawn(tab, "brack")[0] == "Pinch"
  expect hearts(tab, "Mossop") == 2 and hearts(tab, "Brack") == 1
  expect tab.count(css(".picture .pennant")) == 1
}

test "once all thirty dreams have come true, each card says so, and lending still works" {
  set_time_limit(120s)
  tab = open_with(yard_of_dreams())
  for who in Who.all {
    pick(tab, who.title)
    expect tab.texts(css(".dream")) == ["{who.title} has no dream left. All three have come true."]
    expect tab.count(css(".picture .pennant.dye-{who.name}")) == 3
  }

  tab.click(role(:tab, "Dreams"))
  expect tab.count(css(".dreams li")) == 30 and tab.has_text(css(".tally"), "30 of 30 dreams")
  (lent, stand_in) = (drawn(tab, "mossop")[3], drawn(tab, "wimple")[3])
  lend(tab, "Mossop", lent, "Wimple", stand_in)
  expect listed(tab)[3] == lent and not tab.is_visible("Live the dream")
  tab.click("Give it back")
  expect listed(tab)[3] == stand_in and caption(tab).starts_with("“All yours again,”")
}
