import test_tabs { css, open_tab }

test "a penny bears its queen's name and its year" with test_tabs {
  tab = open_tab("/")
  expect tab.texts(css(".issue-0 .legend")) == ["MAUD", "REGINA · 1488"]
  expect tab.texts(css(".issue-2 .legend")) == ["ALDITH", "REGINA · 1506"]
}
