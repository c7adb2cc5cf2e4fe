// What the page tests do and read, as a player would. Nights and your own plays are numbered from
// 1, as a player counts them. Gaps and pins are numbered from 0, as their ids are.
import json
import test_tabs { BoundingBox, BrowserTab, css, open_tab, wait }
import ./helpers { written }
import ./link
import ./narration
import ./progress { Progress }
import ./puzzle { Outline }
import ./repertoire { Entry, Repertoire }
import ./script { Mark }
import ./season { nights }
import ./stage { Fact }

pub fn gap(number: Int) -> Text { css("#gap-{number}") }

pub fn pin(number: Int) -> Text { css("#pin-{number}") }

// The gaps that the page shows as pinned, which are also those that a screen reader is told of.
pub fn shown_pins(tab: BrowserTab) -> List<Int> {
  if tab.count(css(".gap.pinned, .pin[aria-pressed=true]")) == 0 { return [] }
  gaps = List.filled_by(tab.count(css(".gap")), at => at)
  pinned = gaps.filter(at => tab.attribute(pin(at), "aria-pressed") == "true")
  expect tab.count(css(".gap.pinned")) == pinned.size
  for at in pinned {
    expect tab.count(css("#gap-{at}.pinned[aria-label$=', pinned']")) == 1
  }

  pinned
}

// The script as the page shows it.
pub fn shown_script(tab: BrowserTab) -> Text {
  marks = tab.texts(css(".gap, .last-period"))
  words = tab.texts(css(".script .word"))
  List.filled_by(words.size, at => words[at].lower_ascii() + marks[at]).join(" ")
}

pub fn middle_of(box: BoundingBox) -> (F64, F64) {
  (box.x + box.width / 2.0, box.y + box.height / 2.0)
}

pub type Hand = mouse | finger

// The selector of the question, the leaflet or else the page, whichever is in front.
pub fn foremost(tab: BrowserTab) -> Text {
  layers: List<Text> = ["dialog.confirm", "dialog.leaflet"]
  layers.first_where(layer => tab.count(css(layer)) > 0) else "html"
}

fn tap_at(tab: BrowserTab, x: F64, y: F64) {
  layer = css(foremost(tab))
  corner = tab.bounding_box(layer)
  tab.finger_down(layer, x - corner.x, y - corner.y)
  tab.finger_up()
}

fn click_at(tab: BrowserTab, x: F64, y: F64, is_double: Bool) {
  layer = css(foremost(tab))
  corner = tab.bounding_box(layer)
  tab.point_at(layer, x - corner.x, y - corner.y)
  if is_double { return tab.double_click(layer) }
  tab.pointer_down()
  tab.pointer_up()
}

// Clicks or taps, once or twice, whatever is at a point of the window, and then lets a second pass.
pub fn press_at(tab: BrowserTab, hand: Hand, x: F64, y: F64, is_double: Bool) {
  match hand {
    :mouse => click_at(tab, x, y, is_double)
    :finger => {
      tap_at(tab, x, y)
      if is_double { tap_at(tab, x + 2.0, y + 2.0) }
    }
  }

  wait(1s)
}

pub fn press(tab: BrowserTab, hand: Hand, target: Str, is_double: Bool = false) {
  (x, y) = middle_of(tab.bounding_box(target))
  press_at(tab, hand, x, y, is_double)
}

pub fn choose_night(tab: BrowserTab, number: Int) {
  tab.click("Program")
  tab.click(css("#night-{number}"))
}

// The first night of `season.plays[at]`.
pub fn first_night_of(at: Int) -> Int {
  1 + (nights.find_where(night => night.play == at) else panic("no night"))
}

pub fn type_mark(tab: BrowserTab, at: Int, mark: Mark) {
  tab.press_in(gap(at), if mark == :blank { "backspace" } else { mark.symbol })
}

// Types each mark of `text` into its gap.
pub fn punctuate(tab: BrowserTab, text: Str) {
  tokens = written(text).tokens
  for at, token in tokens[..tokens.size - 1] { type_mark(tab, at, token.mark) }
}

pub fn surtitle(tab: BrowserTab) -> Text { tab.texts(css(".surtitle p")).join("") }

pub fn perform_at_once(tab: BrowserTab, text: Str) {
  punctuate(tab, text)
  tab.click("Perform")
  tab.click("Skip to the end")
}

pub const season_key = "tonights-ending"
pub const plays_key = "tonights-ending-plays"

// Saves as another tab would while this one is frozen, or is in the back/forward cache.
pub fn save_unheard(tab: BrowserTab, progress: Progress) {
  tab.store(:local, season_key, json.encode(progress), is_heard: false)
}

pub fn all_that_is_saved(tab: BrowserTab) -> List<(Text, Text?)> {
  tab.stored_keys(:local).sorted().map(key => (key, tab.stored(:local, key)))
}

// The plays have the ids "0", "1" and so on, and the first is showing.
pub fn save_of(outlines: [Outline]) -> Text {
  var saved = Repertoire { showing: "0" }
  for at, outline in outlines { saved.plays["{at}"] = Entry { outline } }
  json.encode(saved)
}

// Sound needs Chromium, which is slower than the simulated browser.
pub fn open_quietly() -> BrowserTab {
  tab = open_tab("/")
  tab.click("Turn sound off")
  tab
}

pub fn open_night(number: Int) -> BrowserTab {
  tab = open_quietly()
  choose_night(tab, number)
  tab
}

pub fn open_with(outlines: [Outline]) -> BrowserTab {
  tab = open_quietly()
  tab.store(:local, plays_key, save_of(outlines))
  tab
}

pub fn choose_own_play(tab: BrowserTab, number: Int) {
  tab.click("Program")
  tab.click(css(".own-plays li:nth-child({number}) .ticket"))
}

pub fn own_titles(tab: BrowserTab) -> List<Text> {
  tab.click("Program")
  titles = tab.texts(css(".own-plays b"))
  tab.click("Close")
  titles
}

// Which play is showing, and how far it has got, as in "Duck Soup, Night 1 of 15, star, Endings
// 1/5".
pub fn standing(tab: BrowserTab) -> Text {
  star: List<Text> = [if tab.count(css(".star")) == 1 { "star" } else { "no star" }]
  (
    tab.texts(css(".theater .title")) + tab.texts(css(".night")) + star + tab.texts(css("#album"))
  ).join(", ")
}

pub fn open_workshop(tab: BrowserTab) {
  tab.click("Program")
  tab.click("Write a play")
}

// Fills in a blank workshop.
pub fn fill_in(tab: BrowserTab, outline: Outline) {
  tab.type("Title", outline.title)
  tab.click(narration.capitalized(outline.backdrop.name))
  tab.type("Draft", outline.draft)
  for fact in outline.opening { set_opening(tab, fact) }
  for at, wish in outline.wishes { tab.type("Wish {at + 1}", narration.of_fact(wish)) }
}

pub fn set_opening(tab: BrowserTab, fact: Fact) {
  match fact {
    :is_in(actor, place) => tab.type(
      "Where the {actor.name} {narration.is_or_are(actor.is_plural)}",
      narration.whereabouts(place),
    )
    :has(actor, prop) => tab.type("Who has the {prop.name}", "the {actor.name}")
  }
}

pub fn write_play(tab: BrowserTab, outline: Outline) {
  open_workshop(tab)
  fill_in(tab, outline)
  tab.click("Put it on")
}

pub fn edit_play(tab: BrowserTab, title: Str) {
  tab.click("Program")
  tab.click("Edit {title}")
}

pub fn delete_play(tab: BrowserTab, title: Str) {
  for button in ["Program", "Delete {title}", "Delete it", "Close"] { tab.click(button) }
}

pub fn address_of(outline: Outline) -> Text { "/#{link.fragment_for(outline)}" }

// Presses a Share button, and returns the whole link, which is both shown and copied.
pub fn share(tab: BrowserTab, button: Str) -> Text {
  tab.set_clipboard("")
  tab.click(button)
  shown = tab.value("Link")
  expect tab.copied() == some(shown) and tab.is_visible("The link is copied.")
  tab.click("Close")
  shown
}

// Does as the prompter says until there's nothing to change, and returns the hints.
pub fn take_hints(tab: BrowserTab) -> List<Text> {
  var hints = List<Text>()
  tab.click("Hint")
  while tab.count(css(".hinted")) == 1 and hints.size < 14 {
    advice = surtitle(tab)
    id = tab.attribute(css(".hinted"), "id") else ""
    hints.push("{id} {advice}")
    at = id.strip_prefix("gap-")?.to_int() else panic("the hint isn't for a gap")
    type_mark(tab, at, Mark.all.first_where(mark => advice.contains("a {mark.name}")) else :blank)
    tab.click("Hint")
  }

  hints
}
