// Reads orders that were copied from an email or a shop's page, where a line with a date is
// followed by lines such as "2 x Coffee 250 g $17.00".
import unicode
import ../rules/calendar { Day }
import ../rules/sizes
import ./charges
import ./dates
import ./entries { Entry, Price, Problem }
import ./labels
import ./numbers
import ./quantities { Stated }

// Returns the words before the price that ends a line, and that price. As on a till receipt, it is
// for the whole line, unless it says "each" or comes right after an "@".
fn split_price(words: [Str]) -> (List<Text>, Price)? {
  var rest = words.map(word => Text(word))
  says_each = rest.last() == "each"
  if says_each { _ = rest.pop() }

  // A bare whole number, as in "Eggs 12" or "Delivered on Feb 2, 2027.", is no price.
  has_sign_after = take_sign(edit rest)
  last = try rest.pop()
  has_sign = has_sign_after or take_sign(edit rest)
  if (last.strip_suffix(".") else last).parse_digits(10) is not none and not has_sign {
    return none
  }

  amount = try numbers.read_price(last)

  is_each = says_each or rest.last() == "@"
  rest.truncate(rest.find("@") else rest.size)
  (rest, if is_each { :each(amount) } else { :total(amount) })
}

pub fn ends_in_price(words: [Str]) -> Bool { split_price(words) is not none }

// Takes off the last word if it's a currency's sign by itself.
fn take_sign(edit words: List<Text>) -> Bool {
  is_sign = numbers.currencies.has(words.last() else "")
  if is_sign { _ = words.pop() }

  is_sign
}

// With no "x" after it, a larger number is a brand, as in "365 Coffee 12 oz".
const max_bare_quantity = 99

// Takes the quantity from the front of "2 x Soap", "2x Soap" or "2 Soap 100 g". The number in
// "2 kg Rice" or "12 Eggs" is part of the size, and the one in "7 Up" is part of the name.
fn split_quantity(label: Str) -> (Int?, Str) {
  (digits, after) = unicode.split_prefix_where(label, c => c is '0'..='9')
  quantity = digits.parse_digits(10) else return (none, label)
  rest = after.trim()
  for sign in ["x ", "X ", "× "] {
    if rest.strip_prefix(sign) is some(name) { return (quantity, name) }
  }

  if quantity > max_bare_quantity { return (none, label) }

  whole = labels.read(label)
  is_size = whole is some(it) and not it.name.starts_with(digits)
  if is_size or label.lower_ascii().starts_with("7 up") { return (none, label) }

  size = labels.read(rest)?.size
  is_quantity = after.starts_with(" ") and size != sizes.unlabeled and size == whole?.size
  if is_quantity { (quantity, rest) } else { (none, label) }
}

// Returns a line's "Qty 2", unless that comes after the price.
fn stated_quantity(line: Str) -> Stated? {
  stated = try quantities.find(line)
  follows_price = numbers.currencies.any(sign => stated.before.contains(sign))
    and not ends_in_price(unicode.words(stated.after))
  if follows_price { none } else { stated }
}

// A charge needn't have a price that can be read, as in "Discount -$2.00" or "Shipping FREE".
fn is_charge(words: [Str]) -> Bool {
  line = words.join(" ")
  if not charges.has_word(line) or stated_quantity(line) is not none { return false }
  text = split_price(words).map(((rest, _)) => rest.join(" ")) else line
  (quantity, label) = split_quantity(text)
  quantity is none and not charges.states_size(label)
}

fn read_item(words: [Str], day: Day?) -> Entry? {
  (rest, price) = try split_price(words)
  text = rest.join(" ")
  (quantity, label) = split_quantity(text)
  stated = quantities.find(words.join(" "))
    else return Entry { day, label, packs: quantity else 1, price }

  // The number in "Tea Qty 1.5" is no price.
  if not ends_in_price(unicode.words(stated.after)) { return none }
  line = stated.rest()
  (name, _) = try split_price(unicode.words(line))
  Entry {
    day,
    label: name.join(" "),
    packs: stated.packs,
    price,
    has_two_quantities: quantities.find(stated.after) is not none,
    label_with_quantity: label,
  }
}

// "Delivered February 2" is a heading with no year. The 1 in "Sal de mar 1 kg" is no day.
fn is_named_by_day(label: Str) -> Bool {
  dates.has_day_by_month_name(unicode.words(label))
    and dates.has_day_by_month_name(unicode.words(labels.read(label)?.name else label))
}

// "Tea Qty 2" is an item with no price, but "Total quantity: 4" and "Qty 2" aren't.
fn states_quantity_of_goods(words: [Str]) -> Bool {
  line = words.join(" ")
  stated_quantity(line) is some(stated) and entries.names_goods(stated.rest())
}

fn states_quantity_or_measure(words: [Str]) -> Bool {
  (quantity, label) = split_quantity(words.join(" "))
  quantity is not none or labels.read(label)?.size.unit.scale == :measured
}

// Returns the date in a line's first `length` words. "Qty 2 May 2027 calendar" has none, since the
// 2 is its quantity.
fn find_date(words: [Str], length: Size, is_day_first: Bool) -> dates.Found? {
  found = try dates.find_in_email(words, is_day_first)
  if found.end > length { return none }
  line = words[..length].join(" ")
  stated = quantities.find(line) else return found
  if dates.has_full_date(unicode.words(stated.rest())) { found } else { none }
}

// The order that the next item belongs to. `part` counts the headers and headings so far.
pub data Order {
  day: Day? = none,
  has_items: Bool = false,
  is_in_table: Bool = false,
  part: Int = 0,
}

fn Order.start(edit self, day: Day?) { self = Order { day, part: @part + 1 } }

// An item counts even if it's then left out, as one with no price is.
fn Order.note_any_item(edit self, words: [Str]) {
  if @has_items { return }
  @has_items = match read_item(words, @day) {
    // The name for "Qty 2 $12.00" is on another line.
    some(item) if item.label.is_empty() => quantities.find(words.join(" ")) is not none
    some(item) => entries.names_goods(item.label)
    none => states_quantity_or_measure(words) or states_quantity_of_goods(words)
  }
}

// "Delivered January 5", just under "Order placed January 4, 2027", is about that same order.
fn Order.is_continued_by(self, words: [Str]) -> Bool {
  @day is not none
    and not @has_items
    and dates.has_day_and_month(words)
    and not dates.has_year(words)
    and not states_quantity_or_measure(words)
}

// The kinds of line in an email. If a line could be several, it's the first of them here.
type Kind =
  // "Delivery fee $3.95", or "Paid on Feb 2, 2027".
  | charge
  // "Return by Mar 4, 2027".
  | deadline
  // "Feb 2, 2027 Tea $3.00", where the item begins at this word.
  | dated_item(day: Day, start: Size)
  // "Order placed Feb 2, 2027", which may give the order's total too.
  | heading(day: Day, has_total: Bool)
  // "2 x Tea $6.00".
  | item(Entry)
  // "Delivered February 3", just under a heading.
  | subheading(has_total: Bool)
  // "February 30, 2027", or a day with no year anywhere else.
  | unreadable_heading
  // "Order #1234".
  | order_note
  // "Thank you", or an item with no price.
  | other

// What a line's words say that it's about, whatever its date. "Delivery" is a charge's word, so a
// line that gives a delivery's day is told apart first.
type Topic = delivery | charge | anything

fn topic_of(words: [Str]) -> Topic {
  if charges.dates_delivery(words) and not ends_in_price(words) { return :delivery }
  if is_charge(words) { :charge } else { :anything }
}

// Returns how many of a line's words may have its own date, or none if its date is a deadline. In
// "Delivered Feb 2, return by Mar 4, 2027", the heading's own date is the first.
fn own_length(words: [Str]) -> Size? {
  length = dates.length_before_deadline(words)
  is_dated_first = length < words.size
    and dates.has_day_and_month(words[..length])
    and not states_quantity_or_measure(words)
  if is_dated_first { length } else if dates.is_deadline(words) { none } else { words.size }
}

fn kind_of(line: Str, words: [Str], order: Order, is_day_first: Bool) -> Kind {
  topic = topic_of(words)
  if topic == :charge and not charges.starts_order(words) { return :charge }
  length = own_length(words) else return :deadline
  match find_date(words, length, is_day_first) {
    some(date) => dated_kind(line, words, topic, date)
    none => undated_kind(line, words, length, topic, order)
  }
}

fn dated_kind(line: Str, words: [Str], topic: Topic, date: dates.Found) -> Kind {
  if date.start > 0 {
    return :heading(date.day, item_in(line, words, date.day) is not none)
  }

  if date.end == words.size or topic == :delivery { return :heading(date.day, false) }
  if is_charge(words[date.end..]) { return :heading(date.day, true) }
  :dated_item(date.day, date.end)
}

fn undated_kind(line: Str, words: [Str], own: Size, topic: Topic, order: Order) -> Kind {
  item = item_in(line, words, order.day)
  if item is some(it) and topic != :charge and not is_named_by_day(it.label) { return :item(it) }

  // The pieces alone would take in a phone's number, and the shape alone "February 2!".
  if dates.has_loose_date_pieces(words) and dates.has_date_shape(words) {
    if not order.is_continued_by(words[..own]) { return :unreadable_heading }
    return :subheading(item is not none)
  }

  if begins_with_order(line) or topic == :charge { :order_note } else { :other }
}

fn begins_with_order(line: Str) -> Bool { line.trim().lower_ascii().starts_with("order") }

fn item_in(line: Str, words: [Str], day: Day?) -> Entry? {
  if begins_with_order(line) { none } else { read_item(words, day) }
}

// Returns none for a heading, which may start a new order. One that seems to give a total is
// reported, in case that's really an item's price.
pub fn read(line: Str, edit order: Order, is_day_first: Bool) -> Entry? {
  words = unicode.words(line)
  match take kind_of(line, words, order, is_day_first) {
    :charge | :order_note => fail Problem.not_goods
    :deadline => {
      order.note_any_item(words)
      fail Problem.deadline
    }
    :dated_item(day, start) => {
      order.start(day)
      order.note_any_item(words[start..])
      read_item(words[start..], day) else fail Problem.no_price
    }
    :heading(day, has_total) => {
      order.start(day)
      if has_total { fail Problem.not_goods } else { none }
    }
    :item(entry) => {
      order.note_any_item(words)
      entry
    }
    :subheading(has_total) => if has_total { fail Problem.not_goods } else { none }
    :unreadable_heading => {
      // The items under it mustn't join the order before.
      order.start(none)
      fail Problem.no_date
    }
    :other => {
      order.note_any_item(words)
      fail Problem.no_price
    }
  }
}
