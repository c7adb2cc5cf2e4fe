import json
import test_tabs { BrowserTab, css, open_tab, wait }
import ./player { gap, perform_at_once, pin, season_key, shown_pins, shown_script }
import ./progress { Progress }
import ./season { plays }

with test_tabs

test "each ending earns one postcard, and a play that stops earns none" {
  tab = open_tab("/")
  tab.click("Endings 0/5")
  expect tab.count(css(".unseen")) == 5 and tab.count(css(".postcard")) == 0
  tab.click("Close")
  perform_at_once(tab, "guards cook duck, king. guards crown duck.")
  perform_at_once(tab, "guards cook duck. king guards crown duck.")
  perform_at_once(tab, "guards, cook duck. king, guards crown duck.")
  perform_at_once(tab, "guards, cook duck. king, guards crown duck.")
  tab.click("Endings 2/5")
  expect tab.texts(css(".postcard b"))
    == ["The king and the duck are in the pot. The duck has the crown.", "The duck has the crown."]
  expect tab.count(css(".postcard:nth-child(1) .in-pot")) == 2
    and tab.count(css(".postcard:nth-child(2) .in-pot")) == 0
  expect tab.count(css(".unseen")) == 3
  tab.click(css(".postcard:nth-child(1)"))
  expect shown_script(tab) == "guards cook duck, king. guards crown duck."
}

test "two punctuations with the same ending share a postcard, and each play has its own album" {
  tab = open_tab("/")
  for _ in 0..3 { tab.click("The night after") }
  perform_at_once(tab, "duck, guards crown cook. king, seal, duck free cook.")
  perform_at_once(tab, "duck, guards crown cook. king, seal duck, free cook.")
  expect tab.texts(css("#album")) == ["Endings 1/5"]
  tab.click("The night before")
  expect tab.texts(css("#album")) == ["Endings 0/5"]
}

// Opens the album, and checks that its cards are all one height, with room for what's on them.
fn expect_even_album(tab: BrowserTab, count: Int) {
  tab.click(css("#album"))
  wait(1s)
  cards = tab.bounding_boxes(css(".postcard, .unseen"))
  expect cards.size == count and cards.all(card => (card.height - cards[0].height).abs() < 0.1)
  for at, caption in tab.bounding_boxes(css(".postcard small")) {
    expect caption.y + caption.height <= cards[at].y + cards[at].height
  }
}

test "night 1's five cards are all one height, and its postcard takes out a pin" {
  tab = open_tab("/")
  tab.resize(1280, 800)
  perform_at_once(tab, plays[0].draft.text())
  tab.click(gap(0))
  tab.click(pin(0))
  expect_even_album(tab, 5)
  tab.click(css(".postcard"))
  expect shown_script(tab) == plays[0].draft.text() and shown_pins(tab).is_empty()
}

test "an album that's taller than the window has cards of one height, however long their captions" {
  set_time_limit(120s)
  tab = open_tab("/")
  seen = endings.one_for_each_ending(endings.run_throughs_by_play[4])[..7]
  progress = Progress { night: 14, album: seen.map(run => run.script.text()) }
  tab.store(:local, season_key, json.encode(progress))
  tab.resize(each(320, 1280), 640)
  expect_even_album(tab, 16)
}
