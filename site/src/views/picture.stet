// The picture of the yard, with everyone in it. Whatever can be picked here with a pointer can
// also be picked on the card with the keys.
import ../art/blocking { part_of }
import ../art/effects { Effects }
import ../art/figure { Figure }
import ../art/ground
import ../art/look { look_of }
import ../art/scenery { Scenery }
import ../game
import ../rules/cast { Who }
import ../rules/happening { time_of_day }
import ../rules/yard { Yard }
import ../stage

pub view Picture(yard: Yard) {
  <svg
    class="picture {time_of_day(yard.moment).name}"
    viewBox="0 0 {ground.width} {ground.height}"
    role="img"
    aria-label="A yard with {yard.creatures.size} creatures in it"
  >
    <Scenery/>
    for who in yard.troupe.everyone().sorted_by(who => ground.home(who).y) {
      <Resident yard={yard} who={who}/>
    }
    if stage.scene is some(scene) and scene.beat == :acting {
      <Effects key={scene.moment} happening={scene.happening}/>
    }
  </svg>
}

view Resident(yard: Yard, who: Who) {
  live part = part_of(yard, who, stage.scene)

  <g
    class="resident"
    class.picked={who == game.who}
    data-resident={who.name}
    role="presentation"
    on.click={game.pick(who)}
    style.translate="{@part.spot.x}px {@part.spot.y}px"
    style.scale={@part.spot.scale}
    style.--offbeat="{-730 * Int(who)}ms"
  >
    <ellipse class="halo" rx="60" ry="13"/>
    <Figure look={look_of(yard, who)} pose={@part.pose} on.limb={game.pick_limb(value)}/>
    <text class="name-tag" y="35" style.scale={1.0 / @part.spot.scale}>{who.title}</text>
  </g>
}
