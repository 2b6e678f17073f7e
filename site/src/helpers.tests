// Steps and questions that the page's tests share.
import test_tabs { BrowserTab, css, role }

pub fn pick(tab: BrowserTab, name: Str) { tab.click(role(:tab, name)) }

pub fn caption(tab: BrowserTab) -> Text { tab.texts(css(".caption")).join("") }

// The limbs on the card.
pub fn listed(tab: BrowserTab) -> List<Text> { tab.texts(css(".outfit b")) }

// The limbs that a creature is drawn with in the yard.
pub fn drawn(tab: BrowserTab, who: Str) -> List<Text> {
  List.filled_by(4, i => {
    limb = css(".picture [data-who={who}] .limb:nth-child({i + 2})")
    tab.attribute(limb, "data-limb") else "nothing"
  })
}

pub fn pips(tab: BrowserTab, kind: Str) -> Int { tab.count(css(".care .{kind} .filled")) }

pub fn pick_limb(tab: BrowserTab, name: Str) { tab.click(css(".outfit b", text: name)) }

// Opens the trade dialog and fills it in, but doesn't confirm it.
pub fn propose(tab: BrowserTab, speaker: Str, given: Str, listener: Str, taken: Str) {
  pick(tab, speaker)
  pick_limb(tab, given)
  tab.click("Trade it")
  tab.click("Trade with {listener}")
  tab.click(css(".offers b", text: taken))
}

pub fn trade(tab: BrowserTab, speaker: Str, given: Str, listener: Str, taken: Str) {
  propose(tab, speaker, given, listener, taken)
  tab.click("Swap")
}

// The picked limb's practice in digging, climbing and drumming.
pub fn skills(tab: BrowserTab) -> List<Text> { tab.texts(css(".chores .skill b")) }

// Tansy earns two hearts by comforting Odo twice, and ends up wearing Flop.
pub fn fill_tansys_hearts(tab: BrowserTab) {
  trade(tab, "Tansy", "Flit", "Odo", "Flop")
  trade(tab, "Tansy", "Flop", "Odo", "Flit")
  trade(tab, "Tansy", "Flit", "Odo", "Flop")
}
