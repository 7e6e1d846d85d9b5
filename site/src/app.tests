import test_tabs { css, open_tab }

with test_tabs

test "the first visit shows a sample household's basket" {
  tab = open_tab("/")
  expect tab.texts(css("#basket h3")).has("Coffee beans")
  expect tab.texts(css("#unknown h3")) == ["Ginger tea", "Birthday candles", "Truffle oil"]
}
