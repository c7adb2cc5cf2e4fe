import test_tabs { css, open_tab }
import ./player { perform_at_once, shown_script }

with test_tabs

test "each ending earns one postcard, and a play that stops earns none" {
  tab = open_tab("/")
  tab.click("Endings 0/5")
  expect tab.count(css(".unseen")) == 5 and tab.count(css(".postcard")) == 0
  tab.click("Close")
  perform_at_once(tab, "guards cook duck, king. guards crown duck.")
  perform_at_once(tab, "guards cook duck. king guards crown duck.")
  perform_at_once(tab, "guards, cook duck. king, guards crown duck.")
  perform_at_once(tab, "guards, cook duck. king, guards crown duck.")
  tab.click("Endings 2/5")
  expect tab.texts(css(".postcard b"))
    == ["The king and the duck are in the pot. The duck has the crown.", "The duck has the crown."]
  expect tab.count(css(".postcard:nth-child(1) .in-pot")) == 2
    and tab.count(css(".postcard:nth-child(2) .in-pot")) == 0
  expect tab.count(css(".unseen")) == 3
  tab.click(css(".postcard:nth-child(1)"))
  expect shown_script(tab) == "guards cook duck, king. guards crown duck."
}

test "two punctuations with the same ending share a postcard, and each play has its own album" {
  tab = open_tab("/")
  for _ in 0..3 { tab.click("The night after") }
  perform_at_once(tab, "duck, guards crown cook. king, seal, duck free cook.")
  perform_at_once(tab, "duck, guards crown cook. king, seal duck, free cook.")
  expect tab.texts(css("#album")) == ["Endings 1/5"]
  tab.click("The night before")
  expect tab.texts(css("#album")) == ["Endings 0/5"]
}
