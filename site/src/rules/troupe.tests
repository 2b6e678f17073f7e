import json
import ./helpers { id }

fn hello(given: Pattern, taken: Pattern) -> Swap {
  Swap { given: id(given), taken: id(taken), word: :hello, giver_mood: :glum, taker_mood: :calm }
}

fn worn_by(troupe: Troupe, who: Who) -> List<Text> {
  troupe.outfit(who).map(worn => troupe.limbs[worn].name.title())
}

test "each founder starts out in the limbs that it grew" {
  troupe = Troupe()
  for pattern in Pattern.all { expect troupe.wearer(id(pattern)) == pattern.grower }
  expect troupe.everyone().map(who => anatomy.reach(troupe.build(who))) == [5, 4, 4, 4, 4]
}

test "each limb goes into the socket that the other has left" {
  var troupe = Troupe()
  troupe.swap(hello(:flit, :flop), 1)
  expect worn_by(troupe, :tansy) == ["Flop", "Snip", "Tiptoe", "Lanky"]
  expect worn_by(troupe, :odo) == ["Noodle", "Drizzle", "Flip", "Flit"]
}

test "each limb takes a drop of its old wearer's mood" {
  var troupe = Troupe()
  troupe.swap(hello(:flit, :flop), 1)
  expect Mood.all.map(mood => troupe.limbs[id(:flit)].drops(mood)) == [2, 0, 0, 1]
  expect Mood.all.map(mood => troupe.limbs[id(:flop)].drops(mood)) == [0, 1, 0, 2]
}

test "either side refuses a swap that would put the berries out of its reach" {
  var troupe = Troupe()
  expect troupe.swap(hello(:snip, :flop), 1) fails :out_of_reach(:tansy, _)
  expect troupe.swap(hello(:flit, :knuckles), 1) fails :out_of_reach(:brack, _)
  expect troupe.swap(hello(:flit, :snip), 1) fails :same_wearer
}

test "a spare limb stops being spare once its twin has gone" {
  var troupe = Troupe()
  troupe.swap(hello(:noodle, :flit), 1)
  expect troupe.swap(hello(:drizzle, :sigh), 1) fails :out_of_reach(:odo, _)
}

test "a save isn't loaded if a limb has two wearers, or if somebody can't eat" {
  saved = json.encode(Troupe())
  expect json.try_decode<Troupe>(saved) == Troupe()
  expect json.try_decode<Troupe>(saved.replace("[4,5,6,7]", "[0,5,6,7]")) is none
  expect json.try_decode<Troupe>(saved.replace("[4,5,6,7]", "[99,5,6,7]")) is none
  expect json.try_decode<Troupe>(saved.replace(`"snip"`, `"flit"`)) is none

  // These leave every name different, so only the reach decides.
  expect json.try_decode<Troupe>(exchanged(saved, `"snip"`, `"pinch"`)) is not none
  expect json.try_decode<Troupe>(exchanged(saved, `"snip"`, `"sigh"`)) is none
}

fn exchanged(text: Str, one: Str, other: Str) -> Text {
  text.replace(one, "\n").replace(other, one).replace("\n", other)
}

test "a save isn't loaded if two limbs have one name, or if a later copy would take one's name" {
  var troupe = Troupe()
  _ = troupe.bud(:tansy, 1)
  saved = json.encode(troupe)
  expect json.try_decode<Troupe>(saved) == troupe
  edited = saved.replace(`"lanky","edition":2`, `"lanky","edition":` + each("0", "1", "3"))
  expect json.try_decode<Troupe>(edited) is none
}

test "a save isn't loaded if a limb's story ends with somebody who isn't wearing it" {
  saved = json.encode(Troupe())
  edited = saved.replace(`"wearer":"odo","event"`, `"wearer":"tansy","event"`)
  expect json.try_decode<Troupe>(edited) is none
}

fn drumming_of(troupe: Troupe, who: Who) -> List<Int> {
  troupe.outfit(who).map(worn => troupe.limbs[worn].practice(:drum))
}

test "practice leaves with the limb, and the next wearer adds to it" {
  var troupe = Troupe()
  troupe.teach(id(:noodle), :drum, :calm, 1)
  expect drumming_of(troupe, :odo) == [2, 0, 0, 0]
  troupe.swap(hello(:noodle, :flit), 1)
  expect drumming_of(troupe, :odo) == [0, 0, 0, 0]
  troupe.teach(id(:noodle), :drum, :calm, 1)
  expect drumming_of(troupe, :tansy) == [3, 0, 0, 0]
}

test "a baby has copies of what its parent wears now, which then learn apart" {
  var troupe = Troupe()
  troupe.teach(id(:noodle), :drum, :calm, 1)
  troupe.swap(hello(:noodle, :flit), 1)
  expect troupe.bud(:tansy, 2) == :pip
  expect worn_by(troupe, :pip) == ["Noodle II", "Snip II", "Tiptoe II", "Lanky II"]
  troupe.teach(troupe.outfit(:pip)[0], :drum, :calm, 2)
  expect drumming_of(troupe, :pip) == [3, 0, 0, 0] and drumming_of(troupe, :tansy) == [2, 0, 0, 0]
}

test "a limb and its copy on one parent give the baby two more editions" {
  var troupe = Troupe()
  _ = troupe.bud(:tansy, 1)
  troupe.swap(Swap { ..hello(:flit, :flit), taken: troupe.outfit(:pip)[2] }, 1)
  _ = troupe.bud(:tansy, 1)
  expect worn_by(troupe, :nib) == ["Tiptoe III", "Snip III", "Tiptoe IV", "Lanky III"]
}
