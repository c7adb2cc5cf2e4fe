import test_tabs { css, open_tab }

with test_tabs

test "the nine actors and the two props are drawn" { expect open_tab("/").count(css(".ink")) == 11 }
