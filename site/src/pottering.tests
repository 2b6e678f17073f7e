import test_tabs { open_tab, role, wait }
import ./helpers { moments_passed }

with test_tabs

test "left alone, the creatures do something every ten seconds, and then doze off" {
  tab = open_tab("/")
  wait(29s)
  expect moments_passed(tab) == 0
  wait(12s)
  expect moments_passed(tab) == 2
  wait(1h)
  expect moments_passed(tab) == 24
    and tab.is_visible("Everyone has dozed off. Click anywhere to wake them.")
  tab.click(role(:tab, "Mossop"))
  wait(11s)
  expect moments_passed(tab) == 25
}

test "nothing happens behind the player's back" {
  tab = open_tab("/")
  tab.click("Trade it")
  wait(5m)
  tab.click("Never mind")
  tab.click("Biography")
  wait(5m)
  tab.click("Close")
  tab.click("How it works")
  wait(5m)
  tab.click("Back to the yard")
  tab.hide()
  wait(5m)
  tab.show()
  tab.click("Pause")
  tab.reload()
  wait(5m)
  expect moments_passed(tab) == 0
  tab.click("Wait a moment")
  expect moments_passed(tab) == 1
  tab.click("Resume")
  wait(11s)
  expect moments_passed(tab) == 2
}

test "the creatures go on from a yard that the browser couldn't save, and it's saved when it can be" {
  tab = open_tab("/")
  tab.click("Feed")
  tab.set_storage_full(true)
  tab.click("Climb")
  wait(35s)
  expect moments_passed(tab) == 1
  tab.set_storage_full(false)
  wait(10s)
  expect moments_passed(tab) == 6
}
