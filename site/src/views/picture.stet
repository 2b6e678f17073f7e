// The picture of the yard, with everyone in it. Whatever can be done here with a pointer can
// also be done on the card with the keys.
import icons { Icon }
import ../art/blocking { Scene, is_away, part_of }
import ../art/bunting { Bunting }
import ../art/effects { Dreamland, Effects, RainCloud }
import ../art/figure { Figure }
import ../art/ground
import ../art/curios { KeepsakeShape, spot_of }
import ../art/limbs { LimbShape }
import ../art/look { look_of }
import ../art/scenery { Scenery }
import ../carrying
import ../game
import ../picking
import ../pottering
import ../rules/cast { Who }
import ../rules/happening { time_of_day }
import ../rules/wishes { Wish }
import ../rules/yard { Yard }
import ../stage
import ./marks { wish_icon }

pub view Picture(yard: Yard) {
  var hovered_name: Who? = none

  live on_their_minds = wishes.wishes(yard)

  <svg
    class="picture {time_of_day(yard.moment).name}"
    class.dozing={pottering.is_dozing}
    viewBox="0 0 {ground.width} {ground.height}"
    role="img"
    aria-label="A yard with {yard.creatures.size} creatures in it"
    // This keeps the page from scrolling under a held limb. The touch-action style can't, since
    // Chromium ignores it on a shape, and on the whole picture it would stop every swipe.
    on.touchstart={if carrying.is_held { event.prevent_default() }}
    on.pointermove={carrying.move(event)}
    on.pointerup={carrying.drop(event)}
  >
    <Scenery/>
    for find in yard.finds key find.keepsake {
      <g transform={spot_of(find.keepsake).transform()}>
        <KeepsakeShape keepsake={find.keepsake}/>
      </g>
    }
    if stage.scene is some(Scene { happening: :dreamed(pennant), beat: :acting, .. }) {
      <Dreamland dream={pennant.dream}/>
    }
    <Bunting pennants={yard.pennants}/>
    // A name is seen above everyone, but pressed below them, so that it never takes a limb's press.
    for who in yard.troupe.everyone() {
      <NameText
        who={who}
        class="name-target"
        role="presentation"
        on.click={picking.pick(who)}
        on.pointerenter={@hovered_name = who}
        on.pointerleave={@hovered_name = none}
      />
    }
    for who in yard.troupe.everyone().sorted_by(who => ground.home(who).y) {
      <Resident
        yard={yard}
        who={who}
        wish={@on_their_minds.first_where(wish => wish.owner() == who)}
        is_hovered={@hovered_name == who}
      />
    }
    if stage.scene is some(scene) and scene.beat == :acting {
      <Effects key={scene.moment} happening={scene.happening}/>
    }
    if carrying.carried is some(limb) {
      lender = if yard.troupe.find(limb.name) is some(id) { yard.lender_of(id) } else { none }
      <g class="carried" transform="translate({limb.x} {limb.y}) scale(1.3)">
        <g class="dangle"><LimbShape name={limb.name} rank={:untried} lender={lender}/></g>
      </g>
    }
    // These come last, so that nothing is ever painted over them.
    for who in yard.troupe.everyone() if not is_away(yard, who, stage.scene) {
      <NameText who={who} class="name-tag"/>
    }
  </svg>
}

view NameText(who: Who, ...text) {
  live home = ground.home(who)

  // Larger type starts higher, to stay inside the frame.
  <text x={@home.x} y={@home.y + 40.25} dy="-.25em" ...>{who.title}</text>
}

view Resident(yard: Yard, who: Who, wish: Wish?, is_hovered: Bool) {
  live look = look_of(yard, who)
  live crown = -112.0 - @look.hip_height()
  live part = part_of(yard, who, stage.scene)

  <g
    class="resident"
    class.wanted={carrying.target == who}
    class.busy={@part.pose != :resting}
    class.hovered={is_hovered}
    class.picked={who == picking.who}
    data-resident={who.name}
    role="presentation"
    on.click={picking.pick(who)}
    style.translate="{@part.spot.x}px {@part.spot.y}px"
    style.scale={@part.spot.scale}
    style.--offbeat="{-730 * Int(who)}ms"
  >
    <ellipse class="halo" rx="60" ry="13"/>
    <Figure
      look={@look}
      pose={@part.pose}
      on.limb={picking.pick_limb(value)}
      on.grab={carrying.grab(value.0, value.1)}
    />
    if yard.creature(who).mood == :glum { <g transform="translate(0 {@crown})"><RainCloud/></g> }
    if @part.pose == :resting and wish is some(thought) {
      spot = ground.thought_spot(who, @crown)
      <g class="thought" transform={spot.transform()}>
        <path class="pale" d="M{-spot.x / 3.0} 30 a3 3 0 1 0 .1 0 M0 -21 a21 21 0 1 0 .1 0"/>
        <svg x="-13" y="-13" width="26" height="26"><Icon name={wish_icon(thought)}/></svg>
      </g>
    }
  </g>
}
