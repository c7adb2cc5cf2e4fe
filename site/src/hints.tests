// What the prompter says. desk.tests checks that it's brought into sight.
import test_tabs { css, open_tab }
import ./player { gap, open_quietly, surtitle, take_hints }
import ./season { nights }

with test_tabs

test "the prompter points at one gap at a time, until there's nothing left to change" {
  tab = open_tab("/")
  tab.click("The night after")
  tab.click("Hint")
  expect surtitle(tab) == "The prompter whispers: “Try a comma between GUARDS and COOK.”"
  expect tab.count(css(".hinted")) == 1 and tab.count(css("#gap-0.hinted")) == 1
  tab.press_in(gap(0), ",")
  expect tab.count(css(".hinted")) == 0
  tab.press_in(gap(3), ",")
  tab.click("Hint")
  expect surtitle(tab) == "The prompter whispers: “Try no mark between CROWN and DUCK.”"
  tab.press_in(gap(5), "backspace")
  tab.click("Hint")
  expect surtitle(tab) == "The prompter whispers: “Don’t change a thing. Just perform it.”"
}

test "doing as the prompter says pleases every audience" {
  set_time_limit(120s)
  tab = open_quietly()
  for number, night in nights {
    _ = take_hints(tab)
    tab.click("Perform")
    tab.click("Skip to the end")
    expect surtitle(tab) == "Bravo! “{night.review}”"
    if number < 14 { tab.click("Next night") }
  }
}
