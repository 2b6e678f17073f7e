// The thirty dreams, in words.
import ../rules/cast { Turn, Who }
import ../rules/dreams { Dream }

// It reads on from "to".
pub fn wording(dream: Dream) -> Text { deed(dream.who, dream.turn) }

table deed(who: Who, turn: Turn) -> Str {
  :mossop  | :first  => "dig down to where the moss begins"
  :mossop  | :second => "climb high enough to see its own toadstool"
  :mossop  | :third  => "drum so slowly that the stones can follow"
  :tansy   | :first  => "climb up and tuck the sun in"
  :tansy   | :second => "drum the hiccups out of a thundercloud"
  :tansy   | :third  => "dig a hole just to look down from"
  :odo     | :first  => "drum the rain back up"
  :odo     | :second => "dig up the noise that the sea left here"
  :odo     | :third  => "climb over a cloud and drip on it for once"
  :brack   | :first  => "dig a hole to keep a grudge in"
  :brack   | :second => "climb up and have a word with the wind"
  :brack   | :third  => "drum a lullaby, and deny it afterward"
  :wimple  | :first  => "drum until the fence posts waltz"
  :wimple  | :second => "dig a ballroom for the worms"
  :wimple  | :third  => "climb to the moon and wink three times"
  :pip     | :first  => "climb one branch higher than the tree goes"
  :pip     | :second => "drum a pear awake"
  :pip     | :third  => "dig right through to last Tuesday"
  :nib     | :first  => "drum an argument, and win it"
  :nib     | :second => "dig up an echo and make it apologize"
  :nib     | :third  => "climb up and straighten the horizon"
  :dumpkin | :first  => "dig a bed the exact shape of a nap"
  :dumpkin | :second => "climb the smell of somebody’s baking"
  :dumpkin | :third  => "drum a pudding until it sets"
  :fen     | :first  => "climb the fog before it lifts"
  :fen     | :second => "drum in a whisper that only moths can hear"
  :fen     | :third  => "dig a puddle deep enough for two moons"
  :tuppy   | :first  => "drum a parade for one beetle"
  :tuppy   | :second => "dig up its shadow’s other shoe"
  :tuppy   | :third  => "climb to the top of the afternoon"
}
