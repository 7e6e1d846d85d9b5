import test_tabs { BrowserTab, css, open_tab }
import ../visits {
  correct, open_topped_up, open_with, ordered, questions, reasons, set_terms, sums,
}

with test_tabs

fn shown_advice(tab: BrowserTab) -> Text { tab.texts(css("#advice")).join("") }

test "the offer says what it would add, and the switch adds just that" {
  tab = open_with()
  correct(tab, "Coffee", "Keeps for", "90")
  set_terms(tab, "5", "25")
  expect sums(tab) == ["$20.00", "$5.00", "$25.00"]
  expect shown_advice(tab)
    == "You're $5.00 short of free delivery. Adding Coffee for $11.00 would get you there."

  tab.click("Bring long-lasting goods forward")
  expect ordered(tab) == ["6 × Milk", "2 × Coffee 1 early"]
  expect sums(tab) == ["$31.00", "Free", "$31.00"]
  expect shown_advice(tab) == "Buying $11.00 of goods early saves the $5.00 fee."
  expect tab.attribute(css(".meter .bought"), "style") == "width: 80%;"
  expect reasons(tab)[1].ends_with(
    "You need 1 pack, and buying 1 more early gets you to Apr 20. It should keep until May 30."
  )

  tab.click("Bring long-lasting goods forward")
  expect sums(tab) == ["$20.00", "$5.00", "$25.00"]
}

test "what was brought forward goes again once the basket is large enough" {
  tab = open_topped_up("23")
  expect ordered(tab) == ["6 × Milk", "1 × Coffee", "1 × Soap 1 early"]
  tab.type("Next delivery date", "35")
  expect ordered(tab) == ["7 × Milk", "3 × Coffee"]
  expect shown_advice(tab) == "Delivery is already free, so nothing is brought forward."
}

test "turning down one product brings another forward" {
  tab = open_topped_up("23")
  tab.click("Less Soap")
  expect ordered(tab) == ["6 × Milk", "2 × Coffee 1 early"]
}

test "a week away takes back coffee that would then expire, and neither milk nor rice replaces it" {
  // What's at home and four packs take exactly the 90 days that coffee keeps.
  tab = open_topped_up("53")
  expect ordered(tab) == ["6 × Milk", "4 × Coffee 3 early"]
  tab.click("Away in the week of May 3")
  expect ordered(tab) == ["6 × Milk", "1 × Coffee"]
  expect shown_advice(tab).starts_with("You're $33.00 short of free delivery. Too little")
}

test "terms that aren't amounts aren't saved" {
  tab = open_with()
  set_terms(tab, "1", each("", "lots", "-5", "501"))
  expect sums(tab)[1] == "$6.95" and tab.is_visible("Save the terms")
}

test "the copied list has every pack, with its size" {
  tab = open_topped_up("23")
  tab.click("Copy shopping list")
  expect tab.copied() == "6 × Milk 1 L\n1 × Coffee 0.5 kg\n1 × Soap 500 ml"
}

// The same items were ordered eight and four weeks ago.
fn open_short_of(free_from: Str, items: Str = "4 x Basmati rice 400 g $16.00") -> BrowserTab {
  email = "{items}\nSoap 100 g $3.00"
  tab = open_with("January 4, 2027\n{email}\nFebruary 1, 2027\n{email}")
  set_terms(tab, "6.95", free_from)
  tab
}

test "she is asked about the food that a top-up needs, and one press accepts its guess" {
  is_on = each(true, false)
  tab = open_short_of("40")
  if is_on { tab.click("Bring long-lasting goods forward") }
  expect ordered(tab) == ["4 × Basmati rice", "1 × Soap"] and sums(tab)[2] == "$25.95"
  expect shown_advice(tab)
    == "You're $21.00 short of free delivery. Buying some food early would get you there, but its shelf life is a guess."
  expect questions(tab) == ["Does Basmati rice keep for 180 days?"]

  tab.click("Yes, Basmati rice keeps for 180 days")
  expect questions(tab) == [] and tab.is_focused(css("#advice"))
  if not is_on {
    expect sums(tab)[2] == "$25.95"
    tab.click("Bring long-lasting goods forward")
  }

  for _ in 0..2 {
    expect ordered(tab) == ["7 × Basmati rice 3 early", "4 × Soap 3 early"]
    expect sums(tab)[2] == "$40.00" and questions(tab) == []
    tab.reload()
  }

  tab.click("Correct Basmati rice")
  expect tab.value("Keeps for") == "180"
}

test "she isn't asked if the fee can be saved without a guess about food, even for more money" {
  tab = open_short_of("23")
  tab.click("Bring long-lasting goods forward")
  expect ordered(tab) == ["4 × Basmati rice", "3 × Soap 2 early"]
  expect sums(tab)[2] == "$25.00" and questions(tab) == []

  correct(tab, "Basmati rice", "Keeps for", "180")
  expect ordered(tab) == ["5 × Basmati rice 1 early", "1 × Soap"] and sums(tab)[2] == "$23.00"
}

test "each answer reworks the offer, and may bring another question" {
  // She is $21.50 short. Soap can make up $9.00 of that, and rice and tea the rest.
  tab = open_short_of("54", items: "Rice 1 kg $5.00\nTea 80 bags $7.50\nCoffee 1 kg $17.00")
  expect questions(tab) == ["Does Rice keep for 180 days?", "Does Tea keep for 365 days?"]

  tab.type("Days that Rice keeps for", "30")
  tab.press_in("Days that Rice keeps for", "enter")
  expect questions(tab) == ["Does Tea keep for 365 days?"]
  expect tab.value("Days that Tea keeps for") == ""

  tab.type("Days that Tea keeps for", "30")
  tab.click("Save how long Tea keeps")
  expect questions(tab) == ["Does Coffee keep for 90 days?"]
  tab.click("Yes, Coffee keeps for 90 days")
  expect shown_advice(tab).ends_with("Adding Coffee and Soap for $23.00 would get you there.")
}

test "a double click accepts only the guess that she was looking at" {
  set_time_limit(120s)
  tab = open_short_of("54", items: "Rice 1 kg $5.00\nTea 80 bags $7.50")

  // In a window that's too tall to scroll, the next question takes the place of the first.
  tab.resize(1280, 2000)
  expect not tab.overflows_horizontally(css("html"))
  tab.double_click("Yes, Rice keeps for 180 days")
  expect questions(tab) == ["Does Tea keep for 365 days?"]
}

test "an answer that isn't a shelf life leaves the question" {
  tab = open_short_of("40")
  tab.type("Days that Basmati rice keeps for", each("", "0", "ages", "3651"))
  tab.click("Save how long Basmati rice keeps")
  expect questions(tab) == ["Does Basmati rice keep for 180 days?"]
}

test "the sample brings no food forward on a guess either" {
  tab = open_tab("/")
  set_terms(tab, "6.95", "160")
  tab.click("Bring long-lasting goods forward")
  expect not questions(tab).is_empty() and not ordered(tab).any(it => it.ends_with("early"))
}
