import widgets/toasts
import ./game
import ./reading
import ./rules/happening { time_of_day }
import ./stage
import ./trading
import ./views/biography_dialog { BiographyDialog }
import ./views/card { Card }
import ./views/minds { Minds }
import ./views/picture { Picture }
import ./views/trade_dialog { TradeDialog }
import ./words/narrator

view Page() {
  <div class="light page">
    <Masthead/>
    <main>
      <div class="stage">
        <Picture yard={stage.yard}/>
        <Caption/>
        <Minds/>
      </div>
      <Card/>
    </main>
    if trading.draft is some(draft) { <TradeDialog draft={draft}/> }
    if reading.limb_id is some(id) { <BiographyDialog id={id}/> }
    <toasts.ToastList/>
  </div>
}

view Masthead() {
  <header class="masthead">
    <h1>"Lend Me Your Arm"</h1>
    <p class="clock">"Day {game.yard.day()}, {time_of_day(game.yard.moment).name}"</p>
  </header>
}

view Caption() {
  <div class="narration">
    <p role="status" class="caption">
      if game.yard.diary.last() is some(note) {
        {narrator.tell(note.happening)}
      } else {
        "Five odd creatures live here. Their only way of saying anything is to swap a limb."
      }
    </p>
  </div>
}
