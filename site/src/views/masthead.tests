import test_tabs { css, open_blank_tab }

test "the date is the grower's own, and not Greenwich's" with test_tabs {
  tab = open_blank_tab()
  tab.set_time_zone("Pacific/Honolulu")
  tab.visit("/")
  expect tab.texts(css(".dateline span")) == ["Sunday, February 28, 2027", "Last quarter"]
}
