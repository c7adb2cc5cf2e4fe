import test_tabs { css, open_tab }

with test_tabs

test "each play's stage is set as its opening says" {
  tab = open_tab("/")
  expect tab.count(css(".theater")) == 5
  expect tab.count(css("#actor-cook.in-cage")) == 1
  expect tab.count(css("#actor-queen.in-wings")) == 1
  expect tab.count(css("#actor-seal.in-pot")) == 1
}
