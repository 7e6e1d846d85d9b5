// What the page tests share: some histories, and ways to work and read the page. In a test, today
// is Monday, March 1, 2027.
import json
import test_tabs { BrowserTab, css, open_tab, role }

// Coffee goes at 25 g a day, and 250 g is left. Milk goes at 200 ml a day, and none is left. Soap
// goes at 10 ml a day, and 400 ml is left. Orders come about 4 weeks apart.
pub const orders = """
  Date,Item,Quantity,Price
  2026-12-31,Coffee 250 g,3,6.00
  2026-12-31,Soap 500 ml,1,3.00
  2027-01-30,Coffee 0.5 kg,1,11.00
  2027-01-30,Milk 1 L,4,1.50
  2027-01-30,Rice 1 kg,2,4.00
  2027-02-19,Coffee 250 g,2,6.50
  2027-02-19,Milk 1 L,2,1.50
  2027-02-19,Soap 500 ml,1,3.00
  """

// These two orders are four weeks apart, which puts the next delivery on March 29.
pub fn emails(first: Str, second: Str) -> Text {
  "January 4, 2027\n{first}\n\nFebruary 1, 2027\n{second}"
}

pub fn on_both_days(lines: Str) -> Text { emails(lines, lines) }

// Saves a history as another tab would, without the dialog.
pub fn set_history(tab: BrowserTab, text: Str) {
  tab.store(:local, "orders", json.fill(`{"text": ?}`, text))
}

pub fn open_with(text: Str = orders) -> BrowserTab {
  tab = open_tab("/")
  set_history(tab, text)
  tab
}

pub fn receipt(tab: BrowserTab) -> List<Text> { tab.texts(css("#ordered dt")) }

// Returns the receipt's lines without their sizes.
pub fn ordered(tab: BrowserTab) -> List<Text> {
  var lines = List<Text>()
  for piece in tab.texts(css("#ordered .goods, #ordered .badge")) {
    if piece.contains(" × ") { lines.push(piece) } else { lines[lines.size - 1].add(" {piece}") }
  }

  lines
}

// Returns the goods, the delivery and the total.
pub fn sums(tab: BrowserTab) -> List<Text> { tab.texts(css("#sums dd")) }

// Returns the receipt's lines, and then its total.
pub fn basket(tab: BrowserTab) -> List<Text> { receipt(tab) + [sums(tab)[2]] }

pub fn stocks(tab: BrowserTab) -> List<Text> { tab.texts(css(".stock")) }

pub fn reasons(tab: BrowserTab) -> List<Text> { tab.texts(css(".reason")) }

pub fn cautions(tab: BrowserTab) -> List<Text> { tab.texts(css(".caution")) }

pub fn questions(tab: BrowserTab) -> List<Text> { tab.texts(css(".question p")) }

pub fn set_terms(tab: BrowserTab, fee: Str, free_from: Str) {
  tab.click("Change the delivery terms")
  tab.type("Delivery fee", fee)
  tab.type("Free from", free_from)
  tab.click("Save the terms")
}

// Types in one field of a product's dialog, and saves it.
pub fn correct(tab: BrowserTab, product: Str, field: Str, text: Str) {
  tab.click("Correct {product}")
  tab.type(field, text)
  tab.click("Save")
}

pub fn open_topped_up(free_from: Str) -> BrowserTab {
  tab = open_with()
  correct(tab, "Coffee", "Keeps for", "90")
  set_terms(tab, "5", free_from)
  tab.click("Bring long-lasting goods forward")
  tab
}

pub fn pick_other_name(tab: BrowserTab, name: Str) {
  tab.type("Also bought as", name)
  tab.click(role(:option, name))
}

pub fn join(tab: BrowserTab, product: Str, other: Str, typed: Str? = none) {
  tab.click("Correct {product}")
  pick_other_name(tab, other)
  if typed is some(days) { tab.type("Keeps for", days) }
  tab.click("Save")
}

// Takes off the product's only other name.
pub fn part(tab: BrowserTab, product: Str, typed: Str? = none) {
  tab.click("Correct {product}")
  tab.click(css(".chip-remove"))
  if typed is some(days) { tab.type("Keeps for", days) }
  tab.click("Save")
}

// Returns what "Keeps for" is filled in with.
pub fn keeps_for(tab: BrowserTab, product: Str) -> Text {
  tab.click("Correct {product}")
  days = tab.value("Keeps for")
  tab.click("Cancel")
  days
}

// Returns what the preview found, and then the number of each line that it left out.
pub fn preview(tab: BrowserTab) -> (Text, List<Int>) {
  tab.click("Update your orders")
  numbers = tab.texts(css("#skipped li")).filter_map(it => it["Line ".size..].cut(':').0.to_int())
  (tab.texts(css("#found"))[0], numbers)
}

pub const unused_count =
  "Your count of Mar 1 was in other units, so it isn't used. Say what's left again."
