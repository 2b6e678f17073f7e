import ./rules/yard { Yard }
import ./views/picture { Picture }

const first_morning = Yard()

view Page() {
  <main class="light">
    <h1>"Lend Me Your Arm"</h1>
    <Picture yard={first_morning}/>
  </main>
}
