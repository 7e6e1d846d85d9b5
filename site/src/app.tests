import test_tabs { css, open_tab }
import ./visits { open_with, ordered, sums }

with test_tabs

test "the first visit shows a sample household's basket" {
  tab = open_tab("/")
  expect tab.texts(css("#needed h3")).has("Coffee beans")
  expect tab.texts(css("#unknown h3")) == ["Ginger tea", "Birthday candles", "Truffle oil"]
}

test "each line is priced and explained" {
  tab = open_with()
  expect ordered(tab) == ["6 × Milk", "1 × Coffee"]
  expect tab.texts(css("#needed span.pack, #needed option"))
    == ["1 L at $1.50", "250 g at $6.50", "0.5 kg at $11.00"]
  expect tab.value("Size of Coffee") == "0.5 kg"
  expect tab.texts(css(".packs")) == ["6", "1", "0", "0"]
  expect tab.texts(css(each("#needed .cost", "#ordered dd"))) == ["$9.00", "$11.00"]
  expect sums(tab) == ["$20.00", "$6.95", "$26.95"]
  expect tab.texts(css("#stocked h3")) == ["Soap"]
  expect tab.texts(css(".reason")) == [
    "You use about 1.4 L a week, which is 5.6 L for 28 days at home. It seems to have run out. "
      + "Buying 6 packs gets you to Mar 31.",
    "You use about 175 g a week, which is 700 g for 28 days at home. "
      + "What's left lasts until Mar 11. Buying 1 pack gets you to Mar 31.",
    "You use about 70 ml a week, which is 280 ml for 28 days at home. "
      + "What's left lasts until Apr 10.",
    "Bought only once, on Jan 30, so there's no pace to go by.",
  ]
}

test "a single order makes an empty basket, with no fee" {
  tab = open_with("Jan 5, 2026\n2 x Coffee 250 g £12.00\nCoffee 1 kg £20.00")
  expect tab.texts(css("#unknown h3")) == ["Coffee"]
  expect sums(tab) == ["£0.00", "£0.00", "£0.00"]
}

test "the page and its dialogs fit a phone, even with a long name" {
  set_time_limit(120s)
  tab = open_with("{visits.orders}\n2027-02-19,{"Long".repeat(30)} 1 kg,1,2.00")
  tab.resize(360, 740)
  tab.click("More {"Long".repeat(30)}")
  expect not tab.overflows_horizontally(css("html"))
  expect tab.texts(css(".total-bar > *")) == ["Your basket: 8 packs", "$28.95"]
  for button in ["Correct Coffee", "Update your orders"] {
    tab.click(button)
    expect not tab.overflows_horizontally(css("dialog"))
    tab.press("escape")
  }
}
