import test_tabs { css, wait }
import ../rules/calendar { date_of }
import ../visits {
  cautions, emails, open_topped_up, open_with, ordered, reasons, set_history, sums,
}

with test_tabs

test "a quantity set by hand stays as the date moves, until she takes the suggestion" {
  tab = open_with()
  tab.click("More Coffee")
  tab.type("Next delivery date", "11")
  expect ordered(tab) == ["3 × Milk", "2 × Coffee"] and sums(tab)[0] == "$26.50"
  expect reasons(tab)[1].ends_with("You chose 2 packs, which gets you to Apr 20.")

  tab.click("Use the suggestion for Coffee")
  expect ordered(tab) == ["3 × Milk", "1 × Coffee"] and sums(tab)[0] == "$11.00"
}

test "another size is counted out afresh" {
  tab = open_with()
  tab.type("Size of Coffee", "250 g at $6.50")
  expect ordered(tab) == ["6 × Milk", "2 × Coffee"] and sums(tab)[0] == "$22.00"
}

test "a product that was bought once stays out at any date, until she adds it" {
  tab = open_with()
  tab.type("Next delivery date", "69")
  expect tab.texts(css("#unknown h3")) == ["Rice"]
  tab.click("More Rice")
  expect ordered(tab).last() == "1 × Rice"
  expect tab.is_focused("More Rice")
  tab.click("Less Rice")
  expect tab.texts(css("#unknown h3")) == ["Rice"] and tab.is_disabled("Less Rice")
}

test "milk that wouldn't keep can be cut to what would" {
  tab = open_with()
  tab.click("Buy just 2 of Milk")
  expect ordered(tab)[0] == "2 × Milk"
  expect cautions(tab) == ["This will run out before the next delivery."]
}

test "she is warned when the basket counts on milk that waits out a week away" {
  tab = open_with("2027-02-16,Milk 1 L,2,1.50\n2027-02-26,Milk 1 L,2,1.50")
  tab.type("Next delivery date", "10")
  expect not tab.has_text(css(".line"), "good only until")
  tab.click("Away in the week of Mar 1")
  expect tab.has_text(css(".line"), "good only until Mar 8.")
}

test "a new order clears the quantities that were set by hand" {
  set_time_limit(120s)
  tab = open_with()
  tab.click("More Rice")
  tab.click("Update your orders")
  tab.type("Order history", "{visits.orders}\n2027-03-01,Milk 1 L,9,1.50")
  tab.click("Use these orders")
  expect tab.texts(css("#unknown h3")) == ["Rice"]
}

test "so does an order that was pasted before its day" {
  tab = open_with("{visits.orders}\n2027-03-02,Soap 500 ml,1,3.00")
  tab.click("More Soap")
  expect ordered(tab).has("1 × Soap")
  wait(24h)
  tab.reload()
  expect not ordered(tab).has("1 × Soap")
}

test "what's set by hand lasts just until the next order, however that comes" {
  set_time_limit(120s)
  (days, reloads) = (each(1, 2, 3), each(false, true))
  tab = open_with()
  tab.click("More Rice")

  // Another tab adds an order for today, or for one of the coming days.
  next = "2027-03-0{days},Milk 1 L,1,1.50"
  set_history(tab, "{visits.orders}\n{next}")
  for _ in 1..days {
    expect ordered(tab).has("1 × Rice")
    wait(24h + 1m)
    if reloads { tab.reload() }
  }

  expect not ordered(tab).has("1 × Rice")

  // Setting another quantity doesn't bring the old one back.
  tab.click("More Soap")
  wait(24h)
  expect ordered(tab).has("1 × Soap") and not ordered(tab).has("1 × Rice")
}

test "a bar shows 10 of the 70 days from home, 20 from the order, and the delivery after 28" {
  tab = open_with()
  styles = [".at-home", ".bought", ".delivery"].map(
    part => tab.attribute(css("#needed li:last-child {part}"), "style") else ""
  )
  expect styles == ["left: 0%; width: 14.3%;", "left: 14.3%; width: 28.6%;", "left: 40%;"]
}

test "a bar sets apart a week away, and the 20 days that are brought forward" {
  tab = open_topped_up("25")
  tab.click("Away in the week of Mar 8")

  // An update reorders the properties in a style, so read a fresh drawing.
  tab.reload()
  styles = [".away", ".forward"].map(
    part => tab.attribute(css("#needed li:last-child {part}"), "style") else ""
  )
  expect styles == ["left: 10%; width: 10%;", "left: 52.9%; width: 28.6%;"]
}

test "something slow with no size is explained in packs a month" {
  tab = open_with("2026-12-01,Sponge,2.00\n2027-01-30,Sponge,2.00")
  expect tab.has_text(css(".reason"), "You use about 0.5 packs a month")
  expect tab.texts(css(".pack, .stock")) == ["$2.00 each", "0.5 packs left, by estimate"]
}

test "a pack with no size can be picked beside one that has a size" {
  tab = open_with("2027-01-01,Tea,3.00\n2027-01-29,Tea 80 bags,2.00")
  expect sums(tab)[0] == "$2.00"
  tab.type("Size of Tea", "$3.00 each")
  expect sums(tab)[0] == "$3.00"
}

test "a slip that makes a supply outlast all dates doesn't break the page" {
  tab = open_with("2026-10-01,Rice 1 g,1,1.00\n2027-02-01,Rice 25 kg,1,30.00")
  expect reasons(tab)[0].ends_with("What's left lasts until Dec 31, 9999.")
  tab.click("Correct Rice")
  expect tab.texts(css(".recent li")) == ["Oct 1: 1 × 1 g", "Feb 1: 1 × 25 kg"]
}

test "amounts that can't be right are pointed out, and the rest of the basket is filled" {
  rows = each(
    "2026-12-31,Tea 1 g,1,1.00\n2027-01-30,Tea 100 kg,999,1.00\n2027-02-19,Tea 0.001 g,1,0.00",
    "2027-01-30,Tea 100 kg,999,1.00\n2027-02-19,Tea 0.001 g,1,999999.00",
    "2020-01-01,Tea 100000 ct,999,1.00\n2027-02-19,Tea 1 x 100 kg,1,1.00",
  )

  tab = open_with("{visits.orders}\n{rows}")
  expect ordered(tab) == ["6 × Milk", "1 × Coffee"]
  expect tab.texts(css("#unknown .reason")).last()
    == "Its sizes or quantities can't all be right. Check them in your orders."
}

test "a line says which pack was counted as what" {
  tab = open_with(emails("Detergent 92 fl oz, 64 loads $9.00", "Detergent 46 fl oz $5.00"))
  expect ordered(tab) == ["1 × Detergent"] and sums(tab)[2] == "$11.95"
  expect tab.value("Size of Detergent") == "46 fl oz"
  expect tab.has_text(css(".line"), "The pack of 64 loads was counted as 46 fl oz.")
}

test "a line points out a pack just if its size can't be compared with the other's" {
  set_time_limit(120s)
  sizes = ["", "100 sheets", "2 rolls", "50 ct", "250 g"]
  (first, second) = (each(0..5), each(0..5))
  tab = open_with("2027-01-04,Wrap {sizes[first]},3.00\n2027-02-01,Wrap {sizes[second]},3.00")

  (vague, clear) = (sizes[min(first, second)], sizes[max(first, second)])
  is_comparable = vague == clear or (not vague.is_empty() and clear == "50 ct")
  pack = if vague.is_empty() { "with no size" } else { "of {vague}" }
  expect tab.texts(css(".assumed"))
    == if is_comparable {
      []
    } else {
      ["The pack {pack} was counted as {clear}. If that's wrong, correct it in your orders."]
    }
}

test "a line points out each recent size that was assumed, once, and no older one" {
  rows = ["1 roll", "90 sheets", "100 sheets", "", "100 sheets"][..] + ["2 rolls"; 4] + ["3 ct"]
  dated = List.filled_by(10, week => "{date_of(20_808 + 7 * week)},Wrap {rows[week]},3.00")
  tab = open_with(dated.join("\n"))
  expect tab.texts(css(".assumed")).map(it => Text(it.cut('.').0))
    == ["The pack of 100 sheets was counted as 3 ct", "The pack with no size was counted as 3 ct"]
}
