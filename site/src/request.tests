import test_tabs { css, open_tab }

with test_tabs

test "each wish shows the face of the actor that it's about" {
  tab = open_tab("/")
  faces = [1, 2].map(
    row => tab.attribute(css(".request li:nth-child({row}) .portrait"), "data-thing") else ""
  )
  expect faces == ["duck", "king"]
}
