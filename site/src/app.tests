import test_tabs { css, open_tab }

with test_tabs

test "the page opens on the first cabin" {
  tab = open_tab("/")
  expect tab.texts(css("h2")) == ["Good morning"]
}
