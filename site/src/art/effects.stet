// Draws what flies about during a scene. The motion is in stage.css.
import ../rules/cast { Chore, Who }
import ../rules/dreams { Dream }
import ../rules/happening { Happening, Work }
import ./ground { Spot }
import ./scenery { Drum, Patch, Tree }

pub view Effects(happening: Happening) {
  match happening {
    :worked(work) => <WorkEffects work={work}/>
    :traded(trade) => <Saying text={trade.word.saying}/>
    :dreamed(pennant) => <DreamEffects dream={pennant.dream}/>
    :budded(_, _) => <Confetti/>
    :befell(:tripped(_, other)) => <Noise who={other} text="squash"/>
    :befell(:shared(_, to)) => <Noise who={to} text="munch, munch"/>
    else => {}
  }
}

table source_of(chore: Chore) -> Spot {
  :dig   => ground.patch.moved(-20.0, -8.0)
  :climb => ground.tree.moved(20.0, -200.0)
  :drum  => ground.drum.moved(0.0, -60.0)
}

view WorkEffects(work: Work) {
  <g class="effects" transform={source_of(work.chore).transform()}>
    for i in 0..7 {
      <Speck index={i} is_falling={work.chore == :climb}>
        <Debris chore={work.chore} index={i}/>
      </Speck>
    }
    <text
      class="gain"
      x={if work.chore == :climb { 170 } else { 0 }}
      y={if work.chore == :dig { -190 } else { -130 }}
    >
      "{work.limb.title()} +{work.points}"
    </text>
  </g>
}

view Debris(chore: Chore, index: Int) {
  match chore {
    :dig => <circle class="soil lined" r={4 + index % 3}/>
    :climb => <path class="leaves lined" d="M-9 0 q9 -12 18 0 q-9 12 -18 0Z"/>
    :drum => <path class="note" d="M0 0 V-22 l10 5 v6 l-7 -3 V2 a7 5.5 0 1 1 -3 -4.5Z"/>
  }
}

// This goes behind the creatures and their names. The yard dims, and beams in the dreamer's color
// wheel round.
pub view Dreamland(dream: Dream) {
  spot = ground.dream(dream.chore())

  <g class="effects dreamland dye-{dream.who.name}">
    <rect class="dusk" width={ground.width} height={ground.height}/>
    <g transform={spot.moved(0.0, -130.0).transform()}>
      <g class="beams">
        for i in 0..12 { <path transform="rotate({30 * i})" d="M0 0 L-75 -640 H75Z"/> }
      </g>
    </g>
    <g transform={spot.transform()}>
      <g class="prop">
        match dream.chore() {
          :dig => <Patch/>
          :climb => <g transform="scale(.75)"><Tree/></g>
          :drum => <g transform="scale(1.2)"><Drum/></g>
        }
      </g>
    </g>
    <g transform={spot.moved(0.0, if dream.chore() == :dig { -20.0 } else { -110.0 }).transform()}>
      for i in 0..7 {
        <Speck index={i}><Debris chore={dream.chore()} index={i}/></Speck>
      }
    </g>
  </g>
}

view DreamEffects(dream: Dream) {
  for i, (x, y) in [(170, 290), (430, 300), (1030, 250)] key i {
    <g class="effects" transform="translate({x} {y}) scale(1.3)">
      for star in 0..7 {
        <Speck index={star}>
          <path class="bobble" d="M0 -13 Q2 -2 13 0 Q2 2 0 13 Q-2 2 -13 0 Q-2 -2 0 -13Z"/>
        </Speck>
      }
    </g>
  }
  <g class="effects" transform="translate(250 85)">
    <g class="fanfare dye-{dream.who.name}">
      <path class="skin" d="M-228 -42 H228 L204 0 L228 42 H-228 L-204 0Z"/>
      <text y="13">"A dream comes true!"</text>
    </g>
  </g>
}

// The words are only a translation, so they hang between the two, and come from neither mouth.
view Saying(text: Str) {
  <g class="effects" transform={ground.rug.moved(0.0, -285.0).transform()}>
    <g class="saying">
      <rect class="pale" x="-124" y="-30" width="248" height="56" rx="28"/>
      <text y="7">"“{text}”"</text>
    </g>
  </g>
}

view Noise(who: Who, text: Str) {
  <g class="effects" transform={ground.noise_spot(who).transform()}>
    <text class="noise">{text}</text>
  </g>
}

view Confetti() {
  <g class="effects" transform={ground.rug.moved(60.0, -120.0).transform()}>
    for i in 0..7 {
      <Speck index={i}><path class="berry" d="M0 9 C-19 -3 -7 -15 0 -6 C7 -15 19 -3 0 9Z"/></Speck>
    }
  </g>
}

// One of seven things that fan out in turn.
view Speck(index: Int, is_falling: Bool = false, children: view()) {
  <g
    class="speck"
    class.falling={is_falling}
    style.--spread="{(index * 3 % 7 - 3) * 30}px"
    style.animation-delay="{index * 130}ms"
  >
    children()
  </g>
}

pub view RainCloud() {
  <g class="gloom">
    <path class="rain" d="M-16 4 v26 M-2 -1 v26 M13 6 v22"/>
    <path
      class="lined"
      d="M-24 2 a11 11 0 0 1 1 -22 a16 16 0 0 1 29 -5 a12 12 0 0 1 18 9 a9 9 0 0 1 0 18Z"
    />
  </g>
}
