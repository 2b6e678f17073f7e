import json
import test_tabs { BrowserTab, open_tab, role, wait }
import ./rules/yard { Yard }

with test_tabs

fn moments_passed(tab: BrowserTab) -> Int {
  json.decode<Yard>(tab.stored(:local, "yard") else return 0).moment
}

test "left alone, the creatures do something every ten seconds, and then doze off" {
  tab = open_tab("/")
  wait(29s)
  expect moments_passed(tab) == 0
  wait(12s)
  expect moments_passed(tab) == 2
  wait(1h)
  expect moments_passed(tab) == 24
    and tab.is_visible("Everyone has dozed off. Click anywhere to wake them.")
  tab.click(role(:tab, "Mossop"))
  wait(11s)
  expect moments_passed(tab) == 25
}

test "nothing happens behind the player's back" {
  tab = open_tab("/")
  tab.click("Trade it")
  wait(5m)
  tab.click("Never mind")
  tab.click("Biography")
  wait(5m)
  tab.click("Close")
  tab.click("How it works")
  wait(5m)
  tab.click("Back to the yard")
  tab.hide()
  wait(5m)
  tab.show()
  tab.click("Pause")
  tab.reload()
  wait(5m)
  expect moments_passed(tab) == 0
  tab.click("Wait a moment")
  expect moments_passed(tab) == 1
  tab.click("Resume")
  wait(11s)
  expect moments_passed(tab) == 2
}

test "the creatures don't replace a save that couldn't be read, or take down its notice" {
  tab = open_tab("/")
  tab.store(:local, "yard", "a yard from some other version")
  tab.reload()
  wait(1m)
  expect tab.is_visible("Your saved yard couldn’t be read, so this is a new one.")
  expect tab.stored(:local, "yard") == "a yard from some other version"
}

type Discovery = on_loading | while_open | on_waking

test "however a save turns unreadable, it stays until the player makes a move" {
  tab = open_tab("/")
  tab.click("Feed")
  sound = tab.stored(:local, "yard") else ""
  damaged = each(sound.first_bytes(500), sound.replace("tansy", "somebody_new"))
  discovery = each(Discovery.all)
  tab.hide()
  tab.store(:local, "yard", damaged, is_heard: discovery == :while_open)
  tab.show()
  if discovery == :on_loading { tab.reload() }

  for buttons in [["Trade it", "Never mind"], ["Biography", "Close"], ["Pause", "Resume"]] {
    wait(1h)
    expect tab.stored(:local, "yard") == damaged and tab.count(role(:alert)) == 1
    for button in buttons { tab.click(button) }
  }

  // A tab that was already open goes on from the yard that it had, with its one meal.
  tab.click("Climb")
  wait(11s)
  expect moments_passed(tab) == if discovery == :on_loading { 2 } else { 3 }
  expect tab.stored(:local, "yard.unread") == damaged
}

test "the creatures go on from a yard that the browser couldn't save, and it's saved when it can be" {
  tab = open_tab("/")
  tab.click("Feed")
  tab.set_storage_full(true)
  tab.click("Climb")
  wait(35s)
  expect moments_passed(tab) == 1
  tab.set_storage_full(false)
  wait(10s)
  expect moments_passed(tab) == 6
}
