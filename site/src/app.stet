import ./art/figure { Figure }
import ./rules/yard { Yard }

const first_morning = Yard()

view Page() {
  <main class="light">
    <h1>"Lend Me Your Arm"</h1>
    <svg viewBox="0 0 1000 220" role="img" aria-label="The creatures">
      for who in first_morning.troupe.everyone() {
        <g transform="translate({100 + 200 * Int(who)} 200)">
          <Figure yard={first_morning} who={who}/>
        </g>
      }
    </svg>
  </main>
}
