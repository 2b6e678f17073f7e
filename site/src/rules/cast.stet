// Everyone who may ever live in the yard, and the twenty limbs that the first five grew.
import json { Json }
import ./anatomy { Kind }

pub table Chore | verb: Str | activity: Str {
  dig           | "Dig"     | "digging"
  climb         | "Climb"   | "climbing"
  drum          | "Drum"    | "drumming"
}

pub type Mood = cheery | calm | grumpy | glum

// What a trade can say.
pub table Word | saying: Str {
  comfort      | "There, there"
  thanks       | "Thank you"
  sorry        | "I’m sorry"
  hello        | "Hello"
  lend         | "Borrow mine"
  give_back    | "All yours again"
}

// Every creature has three dreams, which come true in this order, and need this much practice.
pub table Turn | practice: Int {
  first        | 5
  second       | 10
  third        | 15
}

pub const founder_count = 5

// The founders come first, and then the babies in the order in which they'll bud.
pub table Who | title: Str | knack: Chore | temperament: Mood {
  mossop      | "Mossop"   | :dig         | :calm
  tansy       | "Tansy"    | :climb       | :cheery
  odo         | "Odo"      | :drum        | :calm
  brack       | "Brack"    | :dig         | :grumpy
  wimple      | "Wimple"   | :drum        | :cheery
  pip         | "Pip"      | :climb       | :cheery
  nib         | "Nib"      | :drum        | :grumpy
  dumpkin     | "Dumpkin"  | :dig         | :calm
  fen         | "Fen"      | :climb       | :calm
  tuppy       | "Tuppy"    | :drum        | :cheery
}

// Each founder has four rows, in the order of the sockets that those limbs start in.
pub table Pattern | title: Str  | kind: Kind | grower: Who | mood: Mood {
  old_stick       | "Old Stick" | :twig      | :mossop     | :calm
  mitten          | "Mitten"    | :paw       | :mossop     | :calm
  muffin          | "Muffin"    | :paw       | :mossop     | :cheery
  welly           | "Welly"     | :boot      | :mossop     | :calm
  flit            | "Flit"      | :wing      | :tansy      | :cheery
  snip            | "Snip"      | :claw      | :tansy      | :grumpy
  tiptoe          | "Tiptoe"    | :stilt     | :tansy      | :cheery
  lanky           | "Lanky"     | :stilt     | :tansy      | :calm
  noodle          | "Noodle"    | :tentacle  | :odo        | :calm
  drizzle         | "Drizzle"   | :tentacle  | :odo        | :glum
  flip            | "Flip"      | :flipper   | :odo        | :cheery
  flop            | "Flop"      | :flipper   | :odo        | :glum
  pinch           | "Pinch"     | :claw      | :brack      | :grumpy
  knuckles        | "Knuckles"  | :hand      | :brack      | :grumpy
  clip            | "Clip"      | :hoof      | :brack      | :calm
  clop            | "Clop"      | :hoof      | :brack      | :grumpy
  dainty          | "Dainty"    | :hand      | :wimple     | :cheery
  sigh            | "Sigh"      | :wing      | :wimple     | :glum
  boing           | "Boing"     | :spring    | :wimple     | :cheery
  stomp           | "Stomp"     | :boot      | :wimple     | :calm
}

pub Chore is Json
pub Mood is Json
pub Word is Json
pub Turn is Json
pub Who is Json
pub Pattern is Json
