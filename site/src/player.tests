// What the page tests do and read, as a player would.
import json
import test_tabs { BrowserTab, css }
import ./helpers { written }
import ./progress { Progress }

pub fn gap(number: Int) -> Text { css("#gap-{number}") }

// The script as the page shows it.
pub fn shown_script(tab: BrowserTab) -> Text {
  marks = tab.texts(css(".gap, .last-period"))
  words = tab.texts(css(".script .word"))
  List.filled_by(words.size, at => words[at].lower_ascii() + marks[at]).join(" ")
}

// Nights are numbered from 0.
pub fn choose_night(tab: BrowserTab, number: Int) {
  tab.click("Program")
  tab.click(css("#night-{number + 1}"))
}

// Types each mark of `text` into its gap.
pub fn punctuate(tab: BrowserTab, text: Str) {
  tokens = written(text).tokens
  for at, token in tokens[..tokens.size - 1] {
    tab.press_in(gap(at), if token.mark == :blank { "backspace" } else { token.mark.symbol })
  }
}

pub fn surtitle(tab: BrowserTab) -> Text { tab.texts(css(".surtitle p")).join("") }

pub fn perform_at_once(tab: BrowserTab, text: Str) {
  punctuate(tab, text)
  tab.click("Perform")
  tab.click("Skip to the end")
}

// Saves as another tab would while this one is frozen, or is in the back/forward cache.
pub fn save_unheard(tab: BrowserTab, progress: Progress) {
  tab.store(:local, "tonights-ending", json.encode(progress), is_heard: false)
}
