import json { Json }
import test_tabs { BoundingBox, BrowserTab, css, open_blank_tab, open_tab }
import ../art/bodies { shoulder_width }
import ../helpers {
  drawn, middle_of, old_yard, open_with, pick, picked_creature, picked_limb, yard_of_dreams,
}
import ../rules/anatomy { Kind, Socket }
import ../rules/cast { Mood, Pattern }
import ../rules/creature { Creature, Shape }
import ../rules/limb { Entry, Name }
import ../rules/troupe { Outfit, Place }
import ../rules/yard { Debt }

with test_tabs

// Only play can dress a Yard, so these tests write a save by hand.
data SavedLimb is Json { name: Name, story: List<Entry> }
data SavedTroupe is Json { limbs: List<SavedLimb>, places: List<Place>, outfits: List<Outfit> }
data SavedYard is Json { troupe: SavedTroupe, creatures: List<Creature>, debts: List<Debt> }

// Shows ten of the broadest creatures, all in the same outfit, and all with limbs in one mood.
fn dress_everyone(tab: BrowserTab, outfit: [Pattern], mood: Mood) {
  shape = Shape.all.max_by(shape => shoulder_width(shape)) else panic("there are shapes")
  places = Who.all.flat_map(wearer => Socket.all.map(socket => Place { wearer, socket }))
  patterns = places.map(place => outfit[Int(place.socket)])
  limbs = List.filled_by(40, id => SavedLimb {
    name: Name { pattern: patterns[id], edition: patterns[..id + 1].count(p => p == patterns[id]) },
    story: [Entry { day: 1, wearer: places[id].wearer, event: :soaked_up(mood) }],
  })

  outfits = List<Outfit>.filled_by(10, i => [4 * i, 4 * i + 1, 4 * i + 2, 4 * i + 3])
  creatures = List.filled(10, Creature { shape, mood, belly: 0 })
  troupe = SavedTroupe { limbs, places, outfits }
  tab.store(:local, "yard", json.encode(SavedYard { troupe, creatures, debts: [] }))
  expect tab.count(css(".picture .limb.feels-{mood.name}")) == 40
}

// The boxes of the matches that cross the frame, or come within `margin` pixels of it.
fn cut_off(tab: BrowserTab, target: Str, margin: F64 = 0.0) -> List<BoundingBox> {
  frame = tab.bounding_box(css(".picture"))
  tab.bounding_boxes(target).filter(
    box => min(box.x - frame.x, frame.x + frame.width - box.x - box.width) < margin
      or min(box.y - frame.y, frame.y + frame.height - box.y - box.height) < margin
  )
}

// A test's browser holds the fidgeting still. A grumpy arm is already held straight out, so no
// fidget, breath or inked edge takes a limb more than this many pixels further than it goes.
const room_to_fidget = 7.0

test "Dumpkin's tentacle and Fen's twig are inside the frame, in any mood" {
  tab = open_tab("/")
  for mood in Mood.all {
    dress_everyone(tab, [:drizzle, :old_stick, :muffin, :welly], mood)
    for who in ["dumpkin", "fen"] {
      expect cut_off(tab, css(".picture [data-who={who}]"), margin: room_to_fidget) == []
    }
  }
}

test "everyone at home is wholly inside the frame, whatever they wear and however it feels" {
  set_time_limit(480s)
  tab = open_tab("/")
  for kind in Kind.all {
    worn = Pattern.all.first_where(pattern => pattern.kind == kind) else panic("somebody grew one")
    for mood in Mood.all {
      // The other arm and leg keep the berries in reach, on the lowest hips and on the highest.
      for outfit in [
        [worn, :noodle, worn, :muffin],
        [:noodle, worn, :muffin, worn],
        [worn, :noodle, worn, :lanky],
        [:noodle, worn, :lanky, worn],
      ] {
        dress_everyone(tab, outfit, mood)
        expect cut_off(tab, css(".picture :is(.figure, .thought)"), margin: room_to_fidget) == []
      }
    }
  }
}

fn expect_readable_names(tab: BrowserTab, count: Int) {
  names = tab.bounding_boxes(css(".name-tag"))
  expect names.size == count and names.filter(name => name.height < 11.0) == []
  expect cut_off(tab, css(".name-tag")) == []
  for i, name in names { expect not names[..i].any(other => other.overlaps(name)) }
}

test "on a phone, all ten names are large enough to read, inside the frame and apart" {
  tab = open_with(old_yard(200))
  for (width, height) in [(360, 740), (390, 800)] {
    tab.resize(width, height)
    expect_readable_names(tab, 10)
  }
}

// The picture is also small in a window that's only just wide enough for the card beside it, and a
// short window narrows the whole page.
test "the names can be read at any width from 360, among five, ten or ten with babies" {
  set_time_limit(120s)
  yard = old_yard(each(0, 35, 200))
  tab = open_with(yard)
  for width in List.filled_by(40, i => 360 + 25 * i) + [960, 961, 1920] {
    tab.resize(width, if width % 2 == 0 { 800 } else { 400 })
    expect_readable_names(tab, yard.creatures.size)
  }
}

// The parts that are painted over a name, and the thought bubbles that meet one. A later part of
// the picture is painted over an earlier one.
fn in_the_way(tab: BrowserTab) -> List<BoundingBox> {
  names = tab.bounding_boxes(css(".name-tag"))
  parts = tab.bounding_boxes(css(".picture :is(.name-tag, .body, .limb, .gloom, .thought, .halo)"))
  bubbles = tab.bounding_boxes(css(".thought"))
  expect names.size == 10 and bubbles.size == 10
  names.flat_map(name => {
    later = parts[(parts.find(name) else panic("names are parts")) + 1..]
    (later + bubbles).filter(part => part.overlaps(name))
  })
}

test "ten who stand on stilts and have something in mind leave every name and bubble clear" {
  set_time_limit(120s)
  tab = open_tab("/")
  dress_everyone(tab, [:drizzle, :noodle, :lanky, :welly], :cheery)
  for (width, height) in [(360, 640), (1366, 768)] {
    tab.resize(width, height)
    expect_readable_names(tab, 10)
    expect in_the_way(tab) == []
  }
}

test "no name or bubble is covered, on legs of any length, in any mood and at any width" {
  set_time_limit(120s)
  leg = each(Pattern.muffin, Pattern.welly, Pattern.lanky)
  tab = open_tab("/")
  for mood in Mood.all {
    dress_everyone(tab, [:drizzle, :noodle, leg, leg], mood)
    for width in [360, 480, 680, 961, 1366] {
      tab.resize(width, 800)
      expect in_the_way(tab) == []
    }
  }
}

test "a limb under a name can be tapped and dragged, by a mouse or a finger" {
  set_time_limit(120s)
  is_finger = each(false, true)
  tab = open_blank_tab()
  tab.add_touch_screen()
  tab.resize(360, 800)
  tab.visit("/")
  dress_everyone(tab, [:drizzle, :noodle, :lanky, :welly], :cheery)
  names = tab.bounding_boxes(css(".name-tag"))
  var tried = 0
  for who in Who.all {
    for i, limb in drawn(tab, who.name)[..2] {
      suckers = css(".picture [data-who={who.name}] .limb:nth-child({i + 2}) .suckers")
      box = tab.bounding_box(suckers)
      middle = BoundingBox {
        x: box.x + box.width / 2.0,
        y: box.y + box.height / 2.0,
        width: 0.1,
        height: 0.1,
      }

      if not names.any(name => name.overlaps(middle)) { continue }

      tried += 1
      (x, y) = middle_of(tab, suckers)
      for is_drag in [false, true] {
        pick(tab, "Tuppy")
        if is_finger {
          tab.finger_down(css(".picture"), x, y)
          if is_drag { tab.finger_move(css(".picture"), 600.0, 60.0) }
        } else {
          tab.point_at(css(".picture"), x, y)
          tab.pointer_down()
          if is_drag { tab.point_at(css(".picture"), 600.0, 60.0) }
        }

        expect (tab.count(css(".carried")) == 1) == is_drag
        if is_finger { tab.finger_up() } else { tab.pointer_up() }
        expect picked_limb(tab) == limb
      }
    }
  }

  expect tried > 0
}

test "a limb that's carried over a name passes behind it" {
  tab = open_tab("/")
  (x, y) = middle_of(tab, css(".picture [data-limb=Snip]"))
  tab.point_at(css(".picture"), x, y)
  tab.pointer_down()
  (over_x, over_y) = middle_of(tab, css(".name-tag", text: "Mossop"))
  tab.point_at(css(".picture"), over_x, over_y)
  expect tab.count(css(".carried ~ .name-tag")) == 5
}

test "a click on a name picks its creature" {
  tab = open_tab("/")
  for who in [Who.odo, Who.mossop] {
    (x, y) = middle_of(tab, css(".name-tag", text: who.title))
    tab.point_at(css(".picture"), x, y)
    tab.pointer_down()
    tab.pointer_up()
    expect picked_creature(tab) == who.title
  }
}

test "all thirty pennants are inside the frame and apart, and hide no name, limb or keepsake" {
  set_time_limit(120s)
  tab = open_with(yard_of_dreams())
  expect tab.count(css(".picture .keepsake")) == 12
  for width in [360, 1366] {
    tab.resize(width, 800)
    pennants = tab.bounding_boxes(css(".picture .pennant"))
    others = tab.bounding_boxes(css(".picture :is(.name-tag, .figure, .thought, .keepsake)"))
    expect pennants.size == 30 and cut_off(tab, css(".picture .pennant")) == []
    for i, pennant in pennants {
      expect not (others + pennants[..i]).any(other => other.overlaps(pennant))
    }
  }

  // Nor could anyone at home get that high.
  lowest = tab.bounding_boxes(css(".picture .pennant")).map(box => box.y + box.height).max()
    else panic("there are thirty")
  dress_everyone(tab, [:drizzle, :noodle, :lanky, :tiptoe], :cheery)
  expect tab.bounding_boxes(css(".picture .figure")).all(box => box.y > lowest)
}
