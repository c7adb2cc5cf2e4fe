import test_tabs { css, open_blank_tab, open_tab, wait }
import ./helpers { duck_soup, duck_soup_solution, jailbreak, jailbreak_solution }
import ./player {
  choose_night, choose_own_play, gap, open_with, own_titles, perform_at_once, plays_key, save_of,
  shown_script, standing, surtitle,
}
import ./puzzle { Outline }

with test_tabs

test "a play of your own is a single night, which the season doesn't count" {
  tab = open_with([jailbreak])
  expect standing(tab) == "Jailbreak, Your play, no star, Endings 0/5"
  expect tab.texts(css(".wish")) == ["The fools have the crown.", "The duck is free."]
  expect tab.count(css(".cloth-courtyard")) == 1 and tab.count(css(".actor-queen.in-cage")) == 1
  perform_at_once(tab, jailbreak_solution)
  expect surtitle(tab) == "Bravo! “Author! Author!”" and not tab.is_visible("Next night")
  tab.click("Reset")
  expect shown_script(tab) == jailbreak.draft
  tab.click("Endings 1/5")
  tab.click(css(".postcard"))
  tab.reload()
  expect standing(tab) == "Jailbreak, Your play, star, Endings 1/5"
  expect shown_script(tab) == jailbreak_solution
  tab.click("Program")
  expect tab.has_text(css(".tally"), "You’ve pleased 0 of 15 audiences.")
  expect tab.texts(css(".pleased b")) == ["Jailbreak"]
  expect tab.texts(css("[aria-current=true] b")) == ["Jailbreak"]
}

test "leaving a play of your own goes back to the night that was left, and Next night passes it by" {
  tab = open_with([duck_soup])
  choose_night(tab, 14)
  choose_own_play(tab, 0)
  perform_at_once(tab, duck_soup_solution)
  tab.click(each("Back to the season", "Leave this play for the season"))
  expect tab.is_visible("Night 15 of 15")
  perform_at_once(tab, nights[14].solution.text())
  tab.click("Next night")
  expect standing(tab) == "Duck Soup, Night 1 of 15, no star, Endings 0/5"
}

test "plays with the same words and title keep their own marks, stars and postcards" {
  tab = open_with([duck_soup, Outline { ..duck_soup, backdrop: :forest }])
  perform_at_once(tab, duck_soup_solution)
  choose_own_play(tab, 1)
  expect standing(tab) == "Duck Soup, Your play, no star, Endings 0/2"
  expect shown_script(tab) == duck_soup.draft
  choose_night(tab, 0)
  expect standing(tab) == "Duck Soup, Night 1 of 15, no star, Endings 0/5"
  expect shown_script(tab) == duck_soup.draft
  perform_at_once(tab, "guards cook duck, king. guards crown duck.")
  choose_own_play(tab, 0)
  expect standing(tab) == "Duck Soup, Your play, star, Endings 1/2"
  expect shown_script(tab) == duck_soup_solution
}

test "tabs share a play of your own, and a change in one stops it in the other" {
  (one, other) = (open_with([duck_soup]), open_tab("/"))
  one.click(gap(0))
  one.click("Perform")
  wait(3s)
  other.click(gap(3))
  wait(20s)
  expect shown_script(one) == "guards, cook duck. king, guards crown, duck."
  expect standing(one) == "Duck Soup, Your play, no star, Endings 0/2"
  choose_night(other, 3)
  expect one.is_visible("Night 4 of 15")
}

test "a tab that missed a play's rewriting or deletion gives no star for the old play" {
  tab = open_with([duck_soup])
  tab.click(gap(0))
  tab.click("Perform")
  rewritten = save_of(if each(true, false) { [jailbreak] } else { [] })
  tab.store(:local, plays_key, rewritten, is_heard: false)
  wait(1m)
  expect tab.stored(:local, plays_key) == some(rewritten)
  expect tab.count(css(".star")) == 0 and tab.count(css(".rose, .tomato, .placard")) == 0
}

test "a saved play that can't be solved is neither shown nor listed, and the others are" {
  tab = open_with([Outline { ..jailbreak, wishes: [:has(:queen, :crown)] }, duck_soup])
  expect standing(tab) == "Duck Soup, Night 1 of 15, no star, Endings 0/5"
  perform_at_once(tab, duck_soup_solution)
  expect own_titles(tab) == ["Duck Soup"]
  choose_own_play(tab, 0)
  expect standing(tab) == "Duck Soup, Your play, no star, Endings 0/2"
}

test "a save from before there were plays of your own loads whole, whatever is saved beside it" {
  tab = open_blank_tab()
  tab.store(
    :local,
    "tonights-ending",
    `{"night":1,"pleased":[0,1],"scripts":["guards, cook duck. king, guards crown duck."],"album":["guards, cook duck. king guards crown, duck.","guards, cook duck. king, guards crown duck."]}`,
  )
  if each(true, false) { tab.store(:local, plays_key, `{"plays":{"0":`) }
  tab.visit("/")
  expect standing(tab) == "Duck Soup, Night 2 of 15, star, Endings 2/5"
  expect shown_script(tab) == "guards, cook duck. king, guards crown duck."
  tab.click("Program")
  expect tab.texts(css(".pleased .stub")) == ["1", "2"] and tab.count(css(".own-plays li")) == 0
}

test "deleting a play asks first, and takes every tab back to the season if it was showing" {
  (tab, other) = (open_with([jailbreak, duck_soup]), open_tab("/"))
  other.click("Perform")
  tab.click("Program")
  tab.click("Delete Jailbreak")
  tab.click("Cancel")
  expect tab.texts(css(".own-plays b")) == ["Jailbreak", "Duck Soup"]
  tab.click("Delete Jailbreak")
  tab.click("Delete it")
  expect tab.texts(css(".own-plays b")) == ["Duck Soup"] and tab.is_focused("Write a play")
  tab.click("Close")
  wait(1m)
  for each_tab in [tab, other] {
    expect standing(each_tab) == "Duck Soup, Night 1 of 15, no star, Endings 0/5"
  }
}

test "deleting another play leaves the one that's showing as it was" {
  tab = open_with([duck_soup, jailbreak])
  perform_at_once(tab, duck_soup_solution)
  tab.click("Program")
  tab.click("Delete Jailbreak")
  tab.click("Delete it")
  tab.click("Close")
  expect standing(tab) == "Duck Soup, Your play, star, Endings 1/2"
  expect surtitle(tab).starts_with("Bravo!")
}
