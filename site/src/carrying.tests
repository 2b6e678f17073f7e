import test_tabs { BrowserTab, css, open_blank_tab, open_tab, wait }
import ./art/ground
import ./helpers {
  drawn, fill_tansys_hearts, lend, middle_of, open_paused, picked_creature, picked_limb, start_over,
  trade,
}
import ./rules/cast { Pattern }

with test_tabs

fn joint_of(limb: Str) -> Text { css(".picture [data-limb='{limb}'] .joint + .detail") }

fn body_of(who: Str) -> Text { css(".picture [data-who={who}] .body") }

fn lift(tab: BrowserTab, limb: Str) {
  tab.hover(joint_of(limb))
  tab.pointer_down()
  tab.hover(css(".sun"))
}

test "a limb that's dropped on a friend is offered to it, but not yet traded" {
  tab = open_tab("/")
  lift(tab, "Dainty")
  tab.hover(css("[data-who=brack] .body"))
  expect tab.count(css(".carried")) == 1
    and tab.attribute(css(".wanted"), "data-resident") == "brack"
  tab.pointer_up()
  expect tab.texts(css(".trade h2")) == ["“Hello,” Wimple would say to Brack"]
  expect tab.texts(css(".offers [aria-pressed=true] b")) == ["Dainty"]
  expect tab.count(css(".carried")) == 0 and drawn(tab, "wimple")[0] == "Dainty"
}

test "a limb that's on loan can't be traded by a drag, and the dialog says why" {
  tab = open_paused()
  lend(tab, "Odo", "Noodle", "Tansy", "Flit")
  wait(5s)
  for (limb, role) in [("Noodle", "on loan"), ("Flit", "a stand-in")] {
    lift(tab, limb)
    tab.hover(body_of("wimple"))
    tab.pointer_up()
    expect tab.has_text(css(".verdict"), "{limb} is {role}, so it can’t be traded or lent")
    tab.click("Dainty")
    expect tab.is_disabled("Swap") and tab.is_disabled("Lend")
    tab.click("Never mind")
  }
}

test "a limb that's dropped on the grass or on its own wearer, or let go with Escape, goes back" {
  tab = open_tab("/")
  for place in [".rug-middle", "[data-who=wimple] .body"] {
    lift(tab, "Dainty")
    tab.hover(css(place))
    expect tab.count(css(".carried")) == 1
    tab.pointer_up()
    expect tab.count(css(".carried")) + tab.count(css(".trade")) == 0
  }

  lift(tab, "Dainty")
  tab.hover(css("[data-who=brack] .body"))
  tab.press("escape")
  tab.pointer_up()
  expect tab.count(css(".carried")) + tab.count(css(".trade")) == 0
}

fn open_touch_screen(width: Int) -> BrowserTab {
  tab = open_blank_tab()
  tab.add_touch_screen()
  tab.resize(width, 800)
  tab.visit("/")
  tab
}

fn touch(tab: BrowserTab, target: Str) {
  (x, y) = middle_of(tab, target)
  tab.finger_down(css(".picture"), x, y)
}

fn slide_to(tab: BrowserTab, target: Str) {
  (x, y) = middle_of(tab, target)
  tab.finger_move(css(".picture"), x, y)
}

// The picture itself is no guide to this, since it sticks to the top of a phone's screen.
fn scrolled(tab: BrowserTab) -> F64 { -tab.bounding_box(css(".masthead")).y }

fn is_carried_at(tab: BrowserTab, x: F64, y: F64) -> Bool {
  transform = tab.attribute(css(".carried"), "transform") else ""
  numbers = transform.replace("translate(", "").replace(")", "").words().list()
  [some(at_x), some(at_y), ..] = numbers.map(number => number.to_float()) else return false
  (at_x - x).hypot(at_y - y) < 5.0
}

fn is_all_put_back(tab: BrowserTab) -> Bool {
  tab.count(css(".carried")) + tab.count(css(".wanted")) + tab.count(css("dialog")) == 0
}

test "a finger carries a limb to a friend, on a phone or a tablet" {
  tab = open_touch_screen(each(390, 1024))
  touch(tab, joint_of("Flit"))
  slide_to(tab, body_of("odo"))
  expect tab.count(css(".carried")) == 1 and tab.attribute(css(".wanted"), "data-resident") == "odo"
  tab.finger_up()
  expect tab.texts(css(".trade h2")) == ["“There, there,” Tansy would say to Odo"]
  expect tab.texts(css(".offers [aria-pressed=true] b")) == ["Flit"]
  expect drawn(tab, "tansy")[0] == "Flit"
}

test "a limb follows a finger up to the sky while the page stays still, and then goes back" {
  tab = open_touch_screen(390)
  touch(tab, joint_of("Clip"))
  tab.finger_move(css(".picture"), 600.0, 60.0)
  expect is_carried_at(tab, 600.0, 60.0) and scrolled(tab) == 0.0
  tab.finger_up()
  expect is_all_put_back(tab) and drawn(tab, "brack")[2] == "Clip"
}

test "a swipe from the rug, the grass or the sky scrolls the page, and a tap still picks" {
  tab = open_touch_screen(390)
  (x, y) = each((ground.rug.x, ground.rug.y), (420.0, 640.0), (900.0, 150.0))
  tab.finger_down(css(".picture"), x, y)
  tab.finger_move(css(".picture"), x, y - 300.0)
  expect scrolled(tab) > 0.0 and is_all_put_back(tab)
  tab.finger_up()
  tab.tap(joint_of("Dainty"))
  expect picked_creature(tab) == "Wimple" and is_all_put_back(tab)
  expect picked_limb(tab) == "Dainty"
  tab.tap(body_of("odo"))
  expect picked_creature(tab) == "Odo" and is_all_put_back(tab)
}

test "an interrupted touch puts the limb back, and the next one works" {
  tab = open_touch_screen(390)
  touch(tab, joint_of("Dainty"))
  slide_to(tab, body_of("brack"))
  expect tab.count(css(".carried")) == 1
  tab.cancel_touch()
  expect is_all_put_back(tab)
  touch(tab, joint_of("Dainty"))
  slide_to(tab, body_of("brack"))
  tab.finger_up()
  expect tab.texts(css(".trade h2")) == ["“Hello,” Wimple would say to Brack"]
}

// What's carried and who's marked, and all that the page says.
fn seen(tab: BrowserTab) -> (Int, List<Text?>, Text) {
  marked = [css(".wanted"), css(".picked")].map(mark => if tab.count(mark) == 0 {
    none
  } else {
    tab.attribute(mark, "data-resident")
  })

  (tab.count(css(".carried")), marked, tab.screen())
}

test "whichever limb is dragged, and wherever to, a finger does just what a mouse does" {
  set_time_limit(480s)
  (finger, mouse) = (open_touch_screen(390), open_tab("/", browser: "desk"))
  mouse.resize(390, 800)
  founders = ["mossop", "tansy", "odo", "brack", "wimple"]
  places = founders.map(who => body_of(who)) + [css(".rug-middle"), css(".caption")]
  for i, limb in Pattern.all {
    place = places[i % places.size]
    touch(finger, joint_of(limb.title))
    slide_to(finger, css(".sun"))
    slide_to(finger, place)
    lift(mouse, limb.title)
    (x, y) = middle_of(mouse, place)
    mouse.point_at(css(".picture"), x, y)
    expect finger.count(css(".carried")) == 1 and scrolled(finger) == 0.0
    expect seen(finger) == seen(mouse)

    finger.finger_up()
    mouse.pointer_up()
    expect seen(finger) == seen(mouse)
    for tab in [finger, mouse] {
      tab.press("escape")
      expect is_all_put_back(tab) and drawn(tab, limb.grower.name)[i % 4] == limb.title
    }
  }
}

test "a second finger doesn't move, drop or take over the limb that the first is carrying" {
  tab = open_touch_screen(390)
  (x, y) = middle_of(tab, each(css(".rug-middle"), body_of("wimple"), joint_of("Clip")))
  touch(tab, joint_of("Flit"))
  tab.finger_move(css(".picture"), 165.0, 620.0)
  tab.finger_down(css(".picture"), x, y, finger: 2)
  tab.finger_move(css(".picture"), 295.0, 465.0, finger: 2)
  expect is_carried_at(tab, 165.0, 620.0) and scrolled(tab) == 0.0
  tab.finger_up(finger: 2)
  expect is_carried_at(tab, 165.0, 620.0) and tab.count(css("dialog")) == 0
  tab.finger_up()
  expect tab.texts(css(".trade h2")) == ["“There, there,” Tansy would say to Odo"]
  expect tab.texts(css(".offers [aria-pressed=true] b")) == ["Flit"]
}

test "a tap that slips by 8 pixels, in any direction, is still a tap" {
  tab = open_touch_screen(each(360, 1024))
  slip = 8.0 * ground.width / tab.bounding_box(css(".picture")).width
  for (limb, right, down) in [("Clip", 1, 0), ("Flit", -1, 0), ("Flop", 0, 1), ("Sigh", 0, -1)] {
    (x, y) = middle_of(tab, joint_of(limb))
    tab.finger_down(css(".picture"), x, y)
    tab.finger_move(css(".picture"), x + slip * F64(right), y + slip * F64(down))
    expect is_all_put_back(tab)
    tab.finger_up()
    expect is_all_put_back(tab) and picked_limb(tab) == limb
  }
}

test "nobody trades while the player makes up their mind with a limb in hand" {
  tab = open_tab("/")
  lift(tab, "Flit")
  tab.hover(body_of("odo"))
  wait(5m)
  tab.pointer_up()
  expect drawn(tab, "tansy") == ["Flit", "Snip", "Tiptoe", "Lanky"]
  expect drawn(tab, "odo") == ["Noodle", "Drizzle", "Flip", "Flop"]
  expect tab.texts(css(".trade h2")) == ["“There, there,” Tansy would say to Odo"]
}

type Ending = on_a_friend | on_the_rug | where_it_was | escaped | interrupted

test "however a long drag ends, the yard is just as it was, and then life goes on" {
  set_time_limit(120s)
  tab = open_touch_screen(390)
  tab.click("Feed")
  wait(5s)
  for ending in Ending.all {
    before = tab.stored(:local, "yard")
    touch(tab, joint_of("Dainty"))
    if ending != :where_it_was { slide_to(tab, css(".rug-middle")) }
    wait(25s)
    if ending == :on_a_friend { slide_to(tab, body_of("tansy")) }
    if ending == :escaped { tab.press("escape") }
    if ending == :interrupted { tab.cancel_touch() } else { tab.finger_up() }
    if tab.count(css(".trade")) == 1 { tab.click("Never mind") }
    expect tab.stored(:local, "yard") == before and is_all_put_back(tab)
    wait(15s)
    expect tab.stored(:local, "yard") != before
  }
}

test "a finger carries a baby's small limb too" {
  tab = open_touch_screen(390)
  fill_tansys_hearts(tab)
  tab.click("Bud")
  wait(5s)
  touch(tab, joint_of("Tiptoe II"))
  slide_to(tab, body_of("mossop"))
  tab.finger_up()
  expect tab.texts(css(".trade h2")) == ["“Hello,” Pip would say to Mossop"]
  expect tab.texts(css(".offers [aria-pressed=true] b")) == ["Tiptoe II"]
}

// On a phone, the test's own finger_down would scroll back to the top of the sticky picture.
test "a tablet's page that has been scrolled stays where it is under a carried limb" {
  tab = open_touch_screen(1024)
  tab.scroll_by(css(".caption"), 0.0, 40.0)
  touch(tab, joint_of("Flit"))
  tab.finger_move(css(".picture"), 165.0, 620.0)
  expect scrolled(tab) == 40.0 and is_carried_at(tab, 165.0, 620.0)
}

test "a finger keeps hold of a limb that's redrawn under it, as a scene plays out" {
  tab = open_touch_screen(390)
  trade(tab, "Tansy", "Flit", "Odo", "Flop")
  touch(tab, css(".picture [data-limb=Flit] .skin"))
  wait(5s)
  tab.finger_move(css(".picture"), 600.0, 60.0)
  expect is_carried_at(tab, 600.0, 60.0)
  slide_to(tab, body_of("brack"))
  tab.finger_up()
  expect tab.texts(css(".trade h2")) == ["“Hello,” Odo would say to Brack"]
}

test "a baby's limb that's gone by the time it's dropped opens nothing" {
  set_time_limit(120s)
  (tab, other) = (open_tab("/"), open_tab("/"))
  fill_tansys_hearts(tab)
  tab.click("Bud")
  wait(5s)
  lift(tab, "Tiptoe II")
  tab.hover(body_of("mossop"))
  expect tab.count(css(".wanted")) == 1
  start_over(other)
  tab.pointer_up()
  expect is_all_put_back(tab) and tab.count(css(".picture .limb")) == 20
}

test "a finger that lifts outside the picture lets go of a baby's limb that's gone" {
  set_time_limit(120s)
  (tab, other) = (open_touch_screen(1024), open_tab("/"))
  fill_tansys_hearts(tab)
  tab.click("Bud")
  wait(5s)
  touch(tab, joint_of("Tiptoe II"))
  slide_to(tab, css(".rug-middle"))
  start_over(other)
  slide_to(tab, css(".caption"))
  tab.finger_up()
  tab.tap(body_of("brack"))
  expect picked_creature(tab) == "Brack" and is_all_put_back(tab)
}

// Pip wears a copy and a founder's limb, so a new yard takes away the limb, or just its wearer.
test "whatever becomes of a carried limb, and wherever the press ends, life goes on afterward" {
  set_time_limit(120s)
  (is_finger, limb) = (each(true, false), each("Tiptoe II", "Sigh", "Dainty"))
  tab = open_touch_screen(1024)
  fill_tansys_hearts(tab)
  tab.click("Bud")
  trade(tab, "Pip", "Flop II", "Wimple", "Sigh")
  with_baby = tab.stored(:local, "yard")
  for place in [".rug-middle", ".caption", ".care h2"] {
    tab.store(:local, "yard", with_baby)
    if is_finger {
      touch(tab, joint_of(limb))
      slide_to(tab, css(".sun"))
    } else {
      lift(tab, limb)
    }

    expect tab.count(css(".carried")) == 1
    tab.store(:local, "yard", none)
    (x, y) = middle_of(tab, css(place))
    if is_finger {
      tab.finger_move(css(".picture"), x, y)
      tab.finger_up()
    } else {
      tab.point_at(css(".picture"), x, y)
      tab.pointer_up()
    }

    expect is_all_put_back(tab)
    wait(31s)
    expect tab.stored(:local, "yard") is not none
  }
}
