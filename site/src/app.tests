import test_tabs { css, open_tab }

test "the page draws the country" with test_tabs {
  expect open_tab("/").count(css("svg path")) > 10
}
