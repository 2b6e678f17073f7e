// The picture of the yard, with everyone in it.
import ../art/figure { Figure }
import ../art/ground
import ../art/scenery { Scenery }
import ../rules/cast { Who }
import ../rules/happening { time_of_day }
import ../rules/yard { Yard }

pub view Picture(yard: Yard) {
  <svg
    class="picture {time_of_day(yard.moment).name}"
    viewBox="0 0 {ground.width} {ground.height}"
    role="img"
    aria-label="A yard with {yard.creatures.size} creatures in it"
  >
    <Scenery/>
    for who in yard.troupe.everyone().sorted_by(who => ground.home(who).y) {
      <Resident yard={yard} who={who}/>
    }
  </svg>
}

view Resident(yard: Yard, who: Who) {
  live spot = ground.home(who)

  <g
    class="resident"
    style.translate="{@spot.x}px {@spot.y}px"
    style.scale={@spot.scale}
    style.--offbeat="{-730 * Int(who)}ms"
  >
    <Figure yard={yard} who={who}/>
    <text class="name-tag" y="30">{who.title}</text>
  </g>
}
