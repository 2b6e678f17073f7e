// Small marks that several views share.
import icons { Icon }
import ../rules/cast { Chore, Mood }
import ../rules/limb { Limb, Rank, rank_of }
import ../rules/wishes { Wish }

pub view MoodBadge(mood: Mood) {
  <span class="mood mood-{mood.name}">{mood.name}</span>
}

// A row of `most` marks, of which `count` are filled.
pub view Pips(label: Str, count: Int, most: Int, ...span) {
  live summary = "{label}: {count} of {most}"

  <span class="pips" role="img" aria-label={@summary} data-tip={@summary} ...>
    for i in 0..most { <i class.filled={i < count}></i> }
  </span>
}

// A limb's practice in one chore, as a bar that's full when it's masterly.
pub view Skill(practice: Int) {
  <span class="skill">
    <span class="bar" aria-hidden="true">
      for i in 0..Rank.masterly.practice { <i class.filled={i < practice}></i> }
    </span>
    <b>"{practice} · {rank_of(practice).name}"</b>
  </span>
}

// The practice that a limb has, in the corner of its tile.
pub view Talents(limb: Limb) {
  <span class="talents">
    for chore in Chore.all if limb.practice(chore) > 0 {
      <span data-tip="Practice in {chore.activity}">
        <Icon name={chore_icon(chore)}/>"{limb.practice(chore)}"
      </span>
    }
  </span>
}

pub fn chore_icon(chore: Chore) -> icons.Drawing {
  match chore {
    :dig => icons.shovel
    :climb => icons.tree_deciduous
    :drum => icons.drum
  }
}

pub fn wish_icon(wish: Wish) -> icons.Drawing {
  match wish {
    :say(_, _, :comfort) => icons.umbrella
    :say(_, _, :sorry) => icons.bandage
    :say(_, _, _) => icons.gift
    :eat(_) => icons.cherry
    :bud(_) => icons.sprout
    :dream(_) => icons.sparkles
    :give_back(_) => icons.undo_2
  }
}
