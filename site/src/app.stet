import icons { Icon }
import widgets/toasts
import ./game
import ./pottering
import ./reading
import ./rules/happening { time_of_day }
import ./stage
import ./trading
import ./views/album { Album }
import ./views/biography_dialog { BiographyDialog }
import ./views/card { Card }
import ./views/minds { Minds }
import ./views/picture { Picture }
import ./views/trade_dialog { TradeDialog }
import ./words/narrator

view Page() {
  <div class="light page">
    <Masthead/>
    <main>
      <div class="stage">
        <Picture yard={stage.yard}/>
        <Caption/>
        <Minds/>
      </div>
      <Card/>
      <Album/>
    </main>
    if trading.draft is some(draft) { <TradeDialog draft={draft}/> }
    if reading.limb_id is some(id) { <BiographyDialog id={id}/> }
    <toasts.ToastList/>
  </div>
}

view Masthead() {
  <header class="masthead">
    <h1>"Lend Me Your Arm"</h1>
    <p class="clock">"Day {game.yard.day()}, {time_of_day(game.yard.moment).name}"</p>
    <button class="ghost" on.click={game.play(:wait)}>
      <Icon name={icons.hourglass}/>"Wait a moment"
    </button>
    <button class="ghost" on.click={pottering.set_paused(not pottering.is_paused)}>
      <Icon name={if pottering.is_paused { icons.play } else { icons.pause }}/>
      if pottering.is_paused { "Resume" } else { "Pause" }
    </button>
  </header>
}

view Caption() {
  <div class="narration">
    <p role="status" class="caption">
      if pottering.is_dozing {
        "Everyone has dozed off. Click anywhere to wake them."
      } else if game.yard.diary.last() is some(note) {
        {narrator.tell(note.happening)}
      } else {
        "Five odd creatures live here. Their only way of saying anything is to swap a limb."
      }
    </p>
  </div>
}
