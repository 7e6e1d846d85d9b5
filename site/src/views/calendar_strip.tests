import test_tabs { BoundingBox, BrowserTab, css, open_tab, role, wait }
import ../reading/kinds
import ../rules/calendar { date_of }
import ../visits { correct, open_with, ordered, sums }

with test_tabs

test "the basket follows the date, which is kept" {
  tab = open_with()
  expect tab.texts(css("#until, #span")) == ["Monday, Mar 29", "28 days"]
  tab.type("Next delivery date", "10")
  expect ordered(tab) == ["2 × Milk"]
  expect tab.count(css(".day.covered")) == 10

  tab.click("A day later")
  tab.reload()
  expect tab.texts(css("#until, #span")) == ["Friday, Mar 12", "11 days"]
  expect ordered(tab) == ["3 × Milk", "1 × Coffee"]
  expect sums(tab)[0] == "$11.00"
}

test "the van lands on the day that it's dragged to, and stops at the ends" {
  set_time_limit(120s)
  tab = open_with()

  // By Thursday, the strip begins with days that have passed.
  wait(72h)
  day_width = tab.bounding_box(css(".days")).width / 70.0
  tab.point_at(css(".track"), day_width * 31.5, 20.0)
  tab.pointer_down()
  for (position, date) in [
    (9.2, "Wednesday, Mar 10"), (60.8, "Friday, Apr 30"), (69.9, "Sunday, May 9"),
    (0.5, "Friday, Mar 5"),
  ] {
    tab.point_at(css(".track"), day_width * position, 20.0)
    expect tab.texts(css("#until")) == [date]
  }

  tab.pointer_up()
  expect tab.is_disabled("A day earlier")
  tab.press("right")
  expect tab.texts(css("#until")) == ["Saturday, Mar 6"]
}

test "a week away takes less, and puts off running out" {
  tab = open_with()
  expect tab.is_visible(role(:img, "Out by Mar 11: Coffee"))
  tab.click("Away in the week of Mar 8")
  expect tab.texts(css("#span")) == ["28 days, 7 of them away"]
  expect tab.texts(css(".day.away")) == ["8", "9", "10", "11", "12", "13", "14"]
  expect ordered(tab) == ["5 × Milk", "1 × Coffee"]
  expect tab.is_visible(role(:img, "Out by Mar 18: Coffee"))

  tab.click("Away in the week of Mar 8")
  expect ordered(tab) == ["6 × Milk", "1 × Coffee"]
}

test "an earlier week away quickens the pace" {
  tab = open_with()
  tab.click("Were you away earlier?")
  tab.click("Away in the week of Feb 1")

  // 4 L went in 13 days, so 28 days take 8.6 L.
  expect ordered(tab)[0] == "9 × Milk"
}

test "being away until the delivery empties the basket" {
  tab = open_with()
  tab.type("Next delivery date", "7")
  tab.click("Away in the week of Mar 1")
  expect sums(tab) == ["$0.00", "$0.00", "$0.00"]
}

test "a date that comes while the tab is open gives way to the usual gap" {
  tab = open_with()
  tab.type("Next delivery date", "1")
  wait(24h)
  expect tab.texts(css("#until")) == ["Tuesday, Mar 30"]
}

test "two tabs keep each other's changes" {
  first = open_with()
  second = open_tab("/")
  first.click("Away in the week of Mar 8")
  second.click("Away in the week of Mar 15")
  first.click("A day later")
  for tab in [first, second] {
    expect tab.texts(css("#span")) == ["29 days, 14 of them away"]
  }
}

test "a picture stands on the day that it runs out, and is gray until the van passes it" {
  tab = open_with()
  tab.type("Next delivery date", "14")
  correct(tab, "Coffee", "Left at home today", "350")
  expect tab.attribute(role(:img, "Out by Mar 15: Coffee"), "style") == "left: 20%;"
  expect tab.attribute(css(".handle"), "style") == "left: 20%;"
  expect tab.texts(css(".pin.later")) == ["☕", "🧼"]
  tab.click("A day later")
  expect tab.texts(css(".pin.later")) == ["🧼"]
}

fn overlap(a: BoundingBox, b: BoundingBox) -> Bool {
  a.x < b.x + b.width and b.x < a.x + a.width and a.y < b.y + b.height and b.y < a.y + a.height
}

// Expects the pictures and the counts to be inside the panel, with none covering another.
fn expect_clear_pictures(tab: BrowserTab) {
  pictures = tab.texts(css(".pin span")).filter(picture => not picture.is_empty())
  var boxes = pictures.map(picture => tab.bounding_box(css(".pin span", text: picture)))
  for n in 1..=tab.count(css(".more")) {
    boxes.push(tab.bounding_box(css(":nth-child({n} of .more) .count")))
  }

  expect boxes.size > 1
  (panel, heading) = (tab.bounding_box(css(".planner")), tab.bounding_box(css(".planner header")))
  for at, box in boxes {
    expect panel.x <= box.x and box.x + box.width <= panel.x + panel.width
    expect box.y >= heading.y + heading.height
    expect boxes[..at].filter(other => overlap(other, box)) == []
  }
}

test "no picture in the sample covers another" {
  set_time_limit(120s)
  tab = open_tab("/")
  tab.resize(each(1280, 390), 800)
  expect_clear_pictures(tab)
}

test "the van covers neither of the dates beside it" {
  set_time_limit(120s)
  tab = open_tab("/")
  tab.resize(1280, 800)
  expect tab.texts(css("#until")) == ["Monday, Mar 22"]
  van = tab.bounding_box(css(".handle"))
  for day in [21, 23] {
    expect not overlap(van, tab.bounding_box(css(".day:nth-child({day}) span")))
  }
}

test "wherever the van is, it covers no date but its own, and is big enough to drag" {
  set_time_limit(120s)
  tab = open_tab("/")
  tab.resize(each(1280, 1080), 800)
  for day in [2, 7, 8, 31, 32, 50, 69, 70] {
    tab.type("Next delivery date", "{day - 1}")
    van = tab.bounding_box(css(".handle"))
    expect van.width >= 32.0 and van.height >= 44.0
    for other in max(1, day - 2)..=min(70, day + 2) {
      date = tab.bounding_box(css(".day:nth-child({other}) span"))
      expect date.width > 0.0 and (other == day or not overlap(van, date))
    }
  }
}

// Each of these has a picture of its own.
const goods = [
  "Tissue", "Soap", "Detergent", "Cleaner", "Shampoo", "Toothpaste", "Litter", "Cat food",
  "Dog food", "Coffee", "Tea", "Pasta", "Rice", "Oil", "Cereal", "Flour", "Milk", "Eggs", "Butter",
  "Cheese",
]

// Each product runs out this many days after March 1, since its pack lasts as the one before did.
fn open_running_out(days: [Int]) -> BrowserTab {
  last_order = 20_878 - 10
  var rows: List<Text> = ["Date,Item,Price"]
  for at, day in days {
    for ordered_on in [last_order - 10 - day, last_order] {
      rows.push("{date_of(ordered_on)},{goods[at]},2.00")
    }
  }

  open_with(rows.join("\n"))
}

// Expects each product to have a picture over its own day, or else its name under a count.
fn expect_all_found(tab: BrowserTab, days: [Int]) {
  var counted = List<Text>()
  for n in 1..=tab.count(css(".count")) {
    count = css(":nth-child({n} of .more) .count")
    tab.click(count)
    names = tab.texts(css(".names .name"))
    expect tab.texts(count) == ["+{names.size}"]
    counted.append(names)
    tab.press("escape")
  }

  pictures = tab.texts(css(".pin span"))
  expect pictures.size + counted.size == days.size
  for at, day in days {
    picture = kinds.guess(goods[at]).emoji
    expect pictures.has(picture) != counted.has(goods[at])
    if not pictures.has(picture) { continue }
    box = tab.bounding_box(css(".pin span", text: picture))
    date = tab.bounding_box(css(".day:nth-child({day + 1})"))
    expect date.x < box.x + box.width / 2.0 < date.x + date.width
  }
}

test "twenty products that run out one a day can be told apart, and their names found" {
  set_time_limit(120s)
  days = List.filled_by(20, at => at + 1)
  tab = open_running_out(days)
  (width, counts) = each((1280, 0), (390, 3))
  tab.resize(width, 800)
  expect tab.count(css(".count")) == counts
  expect_clear_pictures(tab)
  expect_all_found(tab, days)

  tab.click("See their names.")
  expect tab.texts(css(".names .name")) == goods.map(name => Text(name))
  expect tab.texts(css(".names .when")) == days.map(day => "Mar {day + 1}")
}

test "crowds at the strip's ends fit at any width" {
  set_time_limit(120s)
  days = [0, 0, 0, 0, 0, 1, 1, 4, 5, 5, 6, 6, 6, 8, 67, 68, 69, 69, 69, 69]
  tab = open_running_out(days)
  tab.resize(each(320, 832, 833, 1280), 800)
  expect_clear_pictures(tab)
  expect_all_found(tab, days)
}

test "a strip with no pictures offers no names" {
  expect open_running_out([69]).is_visible("See their names.")
  expect not open_running_out([70]).is_visible("See their names.")
}
