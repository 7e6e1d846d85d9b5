import test_tabs { becomes_true, css, open_tab }
import ../visits { open_with, ordered, set_history }

with test_tabs

test "the preview shows what was read and what was left out" {
  set_time_limit(120s)
  tab = open_tab("/")
  tab.click("Paste your orders")
  tab.type("Order history", "hello")
  expect tab.is_disabled("Use these orders")

  tab.type("Order history", "1/2/2027\n2 x Tea 80 bags $7.00\nhello")
  expect tab.texts(css("#found")) == ["Found 1 purchase of 1 product in 1 order."]
  expect tab.texts(css("#skipped li")) == ["Line 3: hello It has no price that can be read."]
  expect tab.texts(css("td")) == ["Tea", "Jan 2, 2027", "80 bags", "2", "3.50"]

  tab.click("The day comes first, so 1/2 is February 1")
  tab.click("Use these orders")
  tab.reload()
  expect tab.has_text(css(".reason"), "on Feb 1,")
}

test "orders are kept until she has them forgotten" {
  set_time_limit(120s)
  tab = open_with()
  tab.reload()
  expect tab.is_visible("Based on 3 orders")
  tab.click("Update your orders")
  tab.click("Forget everything")
  tab.click("Forget")
  expect tab.count(css("dialog")) == 0
  tab.reload()
  expect tab.is_visible("This is a sample household.")
}

test "Escape keeps an unfinished edit and Cancel drops it, and neither changes the basket" {
  set_time_limit(120s)
  tab = open_with()
  tab.click("Update your orders")
  tab.type("Order history", "half done")
  tab.press("escape")
  tab.click("Update your orders")
  expect tab.value("Order history") == "half done"

  tab.click("Cancel")
  expect ordered(tab) == ["6 × Milk", "1 × Coffee"]
  tab.click("Update your orders")
  expect tab.value("Order history") == visits.orders
}

const changed_elsewhere = "Your orders were changed in another tab. Using these would undo that. "
  + "Cancel to start again from the latest."

test "an unfinished edit doesn't replace another tab's orders without a warning" {
  set_time_limit(120s)
  tab = open_with()
  tab.click("Update your orders")
  tab.type("Order history", "{visits.orders}\n2027-02-25,Milk 1 L,1,1.50")
  tab.press("escape")

  other = open_tab("/")
  other.click("Update your orders")
  other.type("Order history", "{visits.orders}\n2027-03-01,Tea,1,1.50")
  other.click("Use these orders")

  tab.click("Update your orders")
  expect tab.is_visible(changed_elsewhere)
}

test "she is warned just when the saved orders have changed under her edit" {
  set_time_limit(120s)
  (saved, is_put_aside) = (each("2027-03-01,Tea,1,1.50", "", visits.orders), each(false, true))
  tab = open_with()
  tab.click("Update your orders")
  tab.type("Order history", "2027-02-25,Milk 1 L,1,1.50")
  if is_put_aside { tab.press("escape") }

  set_history(tab, saved)
  if is_put_aside { tab.click(css(".page > header button")) }

  expect tab.is_visible(changed_elsewhere) == (saved != visits.orders)
  expect tab.value("Order history") == "2027-02-25,Milk 1 L,1,1.50"

  tab.click("Cancel")
  tab.click(css(".page > header button"))
  expect tab.value("Order history") == saved and not tab.is_visible(changed_elsewhere)
}

test "a file adds to the history, if it is text" {
  set_time_limit(120s)
  tab = open_with()
  tab.add_file("photo.csv", "text/csv", [255, 254, 200])
  tab.add_file("more.csv", "text/csv", "Item;Price;Date\nRice 1 kg;4,00;2027-02-27".bytes)
  tab.click("Update your orders")
  tab.drop_files(css(".drop-zone"), ["photo.csv"])
  expect tab.has_text(css(".alert"), "isn't plain text")
  tab.drop_files(css(".drop-zone"), ["more.csv"])
  expect tab.texts(css("#found")) == ["Found 9 purchases of 4 products in 4 orders."]
}

test "a history that's too long to keep is refused" {
  set_time_limit(120s)
  tab = open_tab("/")
  tab.click("Paste your orders")
  tab.paste("Order history", visits.orders.pad_end(500_001))
  expect tab.is_visible(too_long) and tab.is_disabled("Use these orders")
}

test "the preview lists every line that's left out, however many there are" {
  set_time_limit(120s)
  fees = List.filled_by(each(1, 51, 600), at => "Bag fee ${at}.10")
  tab = open_with("Jan 4, 2027\nSoap $2\n{fees.join("\n")}")
  tab.click("Update your orders")
  expect tab.texts(css("#skipped code")) == fees
}

test "a very long list of lines that were left out scrolls to its last" {
  set_time_limit(120s)
  tab = open_with("Jan 4, 2027\nSoap $2\n{"Bag fee $0.10\n".repeat(2_000)}Driver tip $3.00")
  tab.click("Update your orders")
  expect becomes_true(10s, () => {
    tab.scroll_by(css("#skipped"), 0.0, 100_000.0)
    tab.texts(css("#skipped code")).last() == "Driver tip $3.00"
  })
}
