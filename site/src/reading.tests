import test_tabs { css, open_tab }
import ./helpers { fill_tansys_hearts, lend, pick, trade }

with test_tabs

test "a biography tells what each wearer left in the limb" {
  tab = open_tab("/")
  pick(tab, "Odo")
  tab.click("Drum")
  tab.click("Drum")
  tab.click("Dig")
  trade(tab, "Tansy", "Flit", "Odo", "Noodle")
  pick(tab, "Tansy")
  tab.click("Biography")
  expect tab.texts(css(".whereabouts")) == ["A tentacle, now serving as Tansy’s left arm."]
  expect tab.texts(css(".totals .skill b")) == ["1 · clumsy", "0 · untried", "4 · clumsy"]
  expect tab.texts(css(".drops b")) == ["0", "2", "0", "4"]
  expect tab.texts(css(".chapters h3")) == ["With Odo from day 1", "With Tansy from day 1"]
  expect tab.texts(css(".chapters p")) == [
    "Grew on Odo, longer ago than anyone can remember.",
    "Practiced digging (+1) and drumming (+4). Soaked up 2 drops of calm and 4 drops of gloom.",
    "Went from Odo to Tansy, in a trade that said “There, there.” Flit went the other way.",
    "Still settling in.",
  ]
}

test "biographies link to each other, and can be leafed through" {
  tab = open_tab("/")
  trade(tab, "Mossop", "Mitten", "Wimple", "Sigh")
  pick(tab, "Mossop")
  tab.click("Biography")
  expect tab.texts(css(".biography h2")) == ["The life of Sigh"]
  tab.click(css(".chapters button"))
  expect tab.texts(css(".biography h2")) == ["The life of Mitten"] and tab.is_focused("Close")
  tab.click("Previous limb")
  tab.click("Previous limb")
  expect tab.texts(css(".biography h2")) == ["The life of Stomp"]
  tab.click("Next limb")
  expect tab.is_visible("Limb 1 of 20")
  tab.click("Close")
  expect tab.count(css(".biography")) == 0
}

test "a copy isn't still settling in with its original's wearer, though the original is" {
  tab = open_tab("/")
  fill_tansys_hearts(tab)
  tab.click("Bud")
  pick(tab, "Pip")
  tab.click("Biography")
  expect tab.texts(css(".biography h2")) == ["The life of Flop II"]
  expect tab.texts(css(".chapters h3"))[3..]
    == ["With Tansy from day 1, in a memory from before it was copied", "With Pip from day 1"]
  expect tab.texts(css(".stay"))[3..] == ["Nothing rubbed off on it here.", "Still settling in."]

  tab.click(css(".chapters button", text: "Flop"))
  expect tab.texts(css(".chapters h3"))[3..] == ["With Tansy from day 1"]
  expect tab.texts(css(".stay"))[3..] == ["Still settling in."]
}

test "a biography marks a stay that was a loan or a stand-in's" {
  tab = open_tab("/")
  lend(tab, "Odo", "Noodle", "Tansy", "Flit")
  tab.click("Give it back")
  tab.click("Biography")
  expect tab.texts(css(".chapters h3"))
    == ["With Tansy from day 1", "A stand-in with Odo from day 1", "With Tansy from day 1"]
  expect tab.texts(css(".chapters h3 + p"))[1..] == [
    "Went from Tansy to Odo, to stand in for a limb on loan. Noodle went the other way.",
    "Went back from Odo to Tansy, when a loan ended with “All yours again.” Noodle went the other way.",
  ]

  tab.click(css(".chapters li:last-child button"))
  expect tab.texts(css(".chapters h3"))
    == ["With Odo from day 1", "On loan to Tansy from day 1", "With Odo from day 1"]
  expect tab.texts(css(".chapters h3 + p"))[1]
    == "Lent by Odo to Tansy, in a trade that said “Borrow mine.” Flit stood in for it."
}

test "the guide covers dreams and loans" {
  tab = open_tab("/")
  tab.click("How it works")
  expect tab.has_text(
    css(".guide"),
    "5 practice in its knack, 10 in the next chore and 15 in the last",
  )
  expect tab.has_text(css(".guide"), "Once 16 more things have happened the loan is due")
}
