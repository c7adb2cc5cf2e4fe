import test_tabs { css, open_tab, wait }
import ./player { choose_night, first_night_of, open_night, punctuate, surtitle }
import ./season { nights, plays }

with test_tabs

test "the handbook lists tonight's words, and a word's tooltip gives both its meanings" {
  tab = open_tab("/")
  expect tab.attribute(css(".word", text: "COOK"), "data-tip")
    == "As a thing: the cook. As an action: Puts someone in the pot."
  tab.click("How to play")
  expect tab.texts(css("dialog li b")) == ["KING", "COOK", "DUCK", "GUARDS", "CROWN"]
  tab.press("escape")
  expect tab.count(css("dialog")) == 0
}

test "the ducking cook loses the crown on night 10, and the handbook says that he can" {
  tab = open_night(10)
  punctuate(tab, "cook fools seal, king. guards, cook duck. fools crown seal. guards duck.")
  tab.click("Perform")
  (theater, ducking_cook) = (css(".theater"), css(".actor-cook .ducking"))
  wait(7s)
  expect (tab.attribute(theater, "aria-label") else "").ends_with("The cook has the crown.")
  expect tab.count(ducking_cook) == 1
  wait(10s)
  expect (tab.attribute(theater, "aria-label") else "").ends_with("The seal has the crown.")
  expect tab.count(ducking_cook) == 1 and surtitle(tab).starts_with("Bravo!")

  tab.click("How to play")
  for rule in [
    "Ducking protects only against a deed that’s aimed at the ducker.",
    "A ducker still loses the crown when someone else is crowned",
    "or a prop when someone bears it away, and goes on ducking.",
    "The bell calls a guarded actor back",
    "A guarded actor can lose a prop that isn’t guarded itself.",
    "A guarded prop goes wherever its holder is sent.",
  ] {
    expect tab.has_text(css("dialog"), rule)
  }
}

test "the tips on DUCK and GUARDS promise protection only from what's aimed at someone" {
  tab = open_tab("/")
  tips = [1, 3].map(at => tab.attribute(css(".cell:nth-child({at}) .word"), "data-tip") else "")
  expect tips.all(tip => tip.contains("aimed at"))
}

test "on a small phone, each play's handbook can be read to its end" {
  number = each(0..plays.size)
  tab = open_tab("/")
  choose_night(tab, first_night_of(number))
  tab.resize(320, 568)
  tab.click("How to play")
  expect not tab.overflows_horizontally(css("dialog, dialog section, dialog li"))
  tab.scroll_by(css("dialog"), 0.0, 5000.0)
  wait(500ms)
  leaflet = tab.bounding_box(css("dialog"))
  last = tab.bounding_box(css("dialog section:last-child"))
  expect leaflet.x >= 0.0 and leaflet.x + leaflet.width <= 320.0
  expect 0.0 <= last.y and last.y + last.height <= min(leaflet.y + leaflet.height, 568.0)
}

test "the handbook explains pins" {
  tab = open_tab("/")
  tab.click("How to play")
  expect tab.has_text(css("dialog"), "click the pin above it, or press P on its gap.")
}
