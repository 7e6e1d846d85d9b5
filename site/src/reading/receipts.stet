// Reads orders that were copied from an email or a shop's page, where a line with a date is
// followed by lines such as "2 x Coffee 250 g $17.00".
import unicode
import ../rules/calendar { Day }
import ../rules/sizes
import ./charges
import ./dates
import ./entries { Entry, Price, Problem }
import ./labels
import ./numbers
import ./quantities { Stated }

// Returns the words before the price that ends a line, and that price. As on a till receipt, it is
// for the whole line, unless it says "each" or comes right after an "@".
fn split_price(words: [Str]) -> (List<Text>, Price)? {
  var rest = words.map(word => Text(word))
  says_each = rest.last() == "each"
  if says_each { _ = rest.pop() }

  // A bare whole number, as in "Eggs 12" or "Delivered on Feb 2, 2027.", is no price.
  has_sign_after = take_sign(edit rest)
  last = try rest.pop()
  has_sign = has_sign_after or take_sign(edit rest)
  if (last.strip_suffix(".") else last).parse_digits(10) is not none and not has_sign {
    return none
  }

  amount = try numbers.read_price(last)

  is_each = says_each or rest.last() == "@"
  rest.truncate(rest.find("@") else rest.size)
  (rest, if is_each { :each(amount) } else { :total(amount) })
}

pub fn ends_in_price(words: [Str]) -> Bool { split_price(words) is not none }

// Takes off the last word if it's a currency's sign by itself.
fn take_sign(edit words: List<Text>) -> Bool {
  is_sign = numbers.currencies.has(words.last() else "")
  if is_sign { _ = words.pop() }

  is_sign
}

// With no "x" after it, a larger number is a brand, as in "365 Coffee 12 oz".
const max_bare_quantity = 99

// Takes the quantity from the front of "2 x Soap", "2x Soap" or "2 Soap 100 g". The number in
// "2 kg Rice" or "12 Eggs" is part of the size, and the one in "7 Up" is part of the name.
fn split_quantity(label: Str) -> (Int?, Str) {
  (digits, after) = unicode.split_prefix_where(label, c => c is '0'..='9')
  quantity = digits.parse_digits(10) else return (none, label)
  rest = after.trim()
  for sign in ["x ", "X ", "× "] {
    if rest.strip_prefix(sign) is some(name) { return (quantity, name) }
  }

  if quantity > max_bare_quantity { return (none, label) }

  whole = labels.read(label)
  is_size = whole is some(it) and not it.name.starts_with(digits)
  if is_size or label.lower_ascii().starts_with("7 up") { return (none, label) }

  size = labels.read(rest)?.size
  is_quantity = after.starts_with(" ") and size != sizes.unlabeled and size == whole?.size
  if is_quantity { (quantity, rest) } else { (none, label) }
}

// Returns a line's "Qty 2", unless that comes after the price.
fn stated_quantity(line: Str) -> Stated? {
  stated = try quantities.find(line)
  follows_price = numbers.currencies.any(sign => stated.before.contains(sign))
    and not ends_in_price(unicode.words(stated.after))
  if follows_price { none } else { stated }
}

// A charge needn't have a price that can be read, as in "Discount -$2.00" or "Shipping FREE".
fn is_charge(words: [Str]) -> Bool {
  line = words.join(" ")
  if not charges.has_word(line) or stated_quantity(line) is not none { return false }
  text = split_price(words).map(((rest, _)) => rest.join(" ")) else line
  (quantity, label) = split_quantity(text)
  quantity is none and not charges.states_size(label)
}

fn read_item(words: [Str], day: Day?) -> Entry? {
  (rest, price) = try split_price(words)
  text = rest.join(" ")
  (quantity, label) = split_quantity(text)
  stated = quantities.find(words.join(" "))
    else return Entry { day, label, packs: quantity else 1, price }

  // The number in "Tea Qty 1.5" is no price.
  if not ends_in_price(unicode.words(stated.after)) { return none }
  line = stated.rest()
  (name, _) = try split_price(unicode.words(line))
  Entry {
    day,
    label: name.join(" "),
    packs: stated.packs,
    price,
    has_two_quantities: quantities.find(stated.after) is not none,
    label_with_quantity: label,
  }
}

// "Delivered February 2" is a heading with no year. The 1 in "Sal de mar 1 kg" is no day.
fn is_named_by_day(label: Str) -> Bool {
  dates.has_day_by_month_name(unicode.words(label))
    and dates.has_day_by_month_name(unicode.words(labels.read(label)?.name else label))
}

// "Tea Qty 2" is an item with no price, but "Total quantity: 4" and "Qty 2" aren't.
fn states_quantity_of_goods(words: [Str]) -> Bool {
  line = words.join(" ")
  stated_quantity(line) is some(stated) and entries.names_goods(stated.rest())
}

fn states_quantity_or_measure(words: [Str]) -> Bool {
  (quantity, label) = split_quantity(words.join(" "))
  quantity is not none or labels.read(label)?.size.unit.scale == :measured
}

// Returns the date in a line's first `length` words. "Qty 2 May 2027 calendar" has none, since the
// 2 is its quantity.
fn find_date(words: [Str], length: Size, is_day_first: Bool) -> dates.Found? {
  found = try dates.find_in_email(words, is_day_first)
  if found.end > length { return none }
  line = words[..length].join(" ")
  stated = quantities.find(line) else return found
  if dates.has_full_date(unicode.words(stated.rest())) { found } else { none }
}

// The order that the next item belongs to. `part` counts the headers and headings so far.
pub data Order {
  day: Day? = none,
  has_items: Bool = false,
  is_in_table: Bool = false,
  part: Int = 0,
}

fn Order.start(edit self, day: Day?) { self = Order { day, part: @part + 1 } }

// An item counts even if it's then left out, as one with no price is.
fn Order.note_any_item(edit self, words: [Str]) {
  if @has_items { return }
  @has_items = match read_item(words, @day) {
    // The name for "Qty 2 $12.00" is on another line.
    some(item) if item.label.is_empty() => quantities.find(words.join(" ")) is not none
    some(item) => entries.names_goods(item.label)
    none => states_quantity_or_measure(words) or states_quantity_of_goods(words)
  }
}

// "Delivered January 5", just under "Order placed January 4, 2027", is about that same order.
fn Order.is_continued_by(self, words: [Str]) -> Bool {
  @day is not none
    and not @has_items
    and dates.has_day_and_month(words)
    and not dates.has_year(words)
    and not states_quantity_or_measure(words)
}

// Returns none for a heading, which may start a new order.
pub fn read(line: Str, edit order: Order, is_day_first: Bool) -> Entry? {
  words = unicode.words(line)
  is_delivery = charges.dates_delivery(words) and not ends_in_price(words)
  reads_as_charge = not is_delivery and is_charge(words)
  if reads_as_charge and not charges.starts_order(words) { fail Problem.not_goods }

  // In "Delivered Feb 2, return by Mar 4, 2027", the heading's own date is the first.
  own = words[..dates.length_before_deadline(words)]
  is_dated_first =
    own.size < words.size and dates.has_day_and_month(own) and not states_quantity_or_measure(words)
  if not is_dated_first and dates.is_deadline(words) {
    order.note_any_item(words)
    fail Problem.deadline
  }

  dated = if is_dated_first { own } else { words[..] }
  date = find_date(words, dated.size, is_day_first)
  if date is some(found) and found.start == 0 {
    order.start(found.day)
    if found.end == words.size or is_delivery { return none }
    if is_charge(words[found.end..]) { fail Problem.not_goods }
    order.note_any_item(words[found.end..])
    return read_item(words[found.end..], order.day) else fail Problem.no_price
  }

  is_heading = line.trim().lower_ascii().starts_with("order")
  item = if is_heading { none } else { read_item(words, order.day) }
  if date is some(found) {
    order.start(found.day)
  } else if item is some(it) and not reads_as_charge and not is_named_by_day(it.label) {
    order.note_any_item(words)
    return item
  } else if not (dates.has_loose_date_pieces(words) and dates.has_date_shape(words)) {
    if is_heading or reads_as_charge { fail Problem.not_goods }
    order.note_any_item(words)
    fail Problem.no_price
  } else if not order.is_continued_by(dated) {
    // The items under a date that can't be read mustn't join the order before.
    order.start(none)
    fail Problem.no_date
  }

  // The price is probably the order's total, but the line is reported in case it isn't.
  if item is not none { fail Problem.not_goods }
  none
}
