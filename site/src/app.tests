import test_tabs { css, open_tab }

test "the model has its scale figures" with test_tabs {
  expect open_tab("/").count(css(".model .figure")) == 4
}
