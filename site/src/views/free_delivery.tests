import test_tabs { BrowserTab, css }
import ../visits { open_with, open_topped_up, ordered, say_it_keeps, set_terms, sums }

with test_tabs

fn shown_advice(tab: BrowserTab) -> Text { tab.texts(css("#advice")).join("") }

test "the offer says what it would add, and the switch adds just that" {
  tab = open_with()
  say_it_keeps(tab, "Coffee", "90")
  set_terms(tab, "5", "25")
  expect sums(tab) == ["$20.00", "$5.00", "$25.00"]
  expect shown_advice(tab)
    == "You're $5.00 short of free delivery. Adding Coffee for $11.00 would get you there."

  tab.click("Bring long-lasting goods forward")
  expect ordered(tab) == ["6 × Milk", "2 × Coffee 1 early"]
  expect sums(tab) == ["$31.00", "Free", "$31.00"]
  expect shown_advice(tab) == "Buying $11.00 of goods early saves the $5.00 fee."
  expect tab.attribute(css(".meter .bought"), "style") == "width: 80%;"
  expect tab.texts(css(".reason"))[1].ends_with(
    "You need 1 pack, and buying 1 more early gets you to Apr 20. It should keep until May 30."
  )

  tab.click("Bring long-lasting goods forward")
  expect sums(tab) == ["$20.00", "$5.00", "$25.00"]
}

test "what was brought forward goes again once the basket is large enough" {
  tab = open_topped_up("23")
  expect ordered(tab) == ["6 × Milk", "1 × Coffee", "1 × Soap 1 early"]
  tab.type("Next delivery date", "35")
  expect ordered(tab) == ["7 × Milk", "3 × Coffee"]
  expect shown_advice(tab) == "Delivery is already free, so nothing is brought forward."
}

test "turning down one product brings another forward" {
  tab = open_topped_up("23")
  tab.click("Less Soap")
  expect ordered(tab) == ["6 × Milk", "2 × Coffee 1 early"]
}

test "a week away takes back coffee that would then expire, and neither milk nor rice replaces it" {
  // What's at home and four packs take exactly the 90 days that coffee keeps.
  tab = open_topped_up("53")
  expect ordered(tab) == ["6 × Milk", "4 × Coffee 3 early"]
  tab.click("Away in the week of May 3")
  expect ordered(tab) == ["6 × Milk", "1 × Coffee"]
  expect shown_advice(tab).starts_with("You're $33.00 short of free delivery. Too little")
}

test "terms that aren't amounts aren't saved" {
  tab = open_with()
  set_terms(tab, "1", each("", "lots", "-5", "501"))
  expect sums(tab)[1] == "$6.95" and tab.is_visible("Save the terms")
}

test "the copied list has every pack, with its size" {
  tab = open_topped_up("23")
  tab.click("Copy shopping list")
  expect tab.copied() == "6 × Milk 1 L\n1 × Coffee 0.5 kg\n1 × Soap 500 ml"
}
