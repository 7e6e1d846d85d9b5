// Reads orders that were copied from an email or a shop's page, where a line with a date is
// followed by lines such as "2 x Coffee 250 g $17.00".
import unicode
import ../rules/calendar { Day }
import ../rules/sizes
import ./charges
import ./dates
import ./entries { Entry, Price, Problem }
import ./labels
import ./numbers

// Returns the words before the price that ends a line, and that price. As on a till receipt, it is
// for the whole line, unless it says "each" or comes right after an "@".
fn split_price(words: [Str]) -> (List<Text>, Price)? {
  var rest = words.map(word => Text(word))
  says_each = rest.last() == "each"
  if says_each { _ = rest.pop() }

  // A bare whole number, as in "Eggs 12", is no price.
  has_sign_after = take_sign(edit rest)
  last = try rest.pop()
  has_sign = has_sign_after or take_sign(edit rest)
  if last.parse_digits(10) is not none and not has_sign { return none }
  amount = try numbers.read_price(last)

  is_each = says_each or rest.last() == "@"
  rest.truncate(rest.find("@") else rest.size)
  (rest, if is_each { :each(amount) } else { :total(amount) })
}

pub fn ends_in_price(words: [Str]) -> Bool { split_price(words) is not none }

// Takes off the last word if it's a currency's sign by itself.
fn take_sign(edit words: List<Text>) -> Bool {
  is_sign = numbers.currencies.has(words.last() else "")
  if is_sign { _ = words.pop() }

  is_sign
}

// Takes the quantity from the front of "2 x Soap", "2x Soap" or "2 Soap 100 g". The number in
// "2 kg Rice" or "12 Eggs" is part of the size, and the one in "7 Up" is part of the name.
fn split_quantity(label: Str) -> (Int?, Str) {
  (digits, after) = unicode.split_prefix_where(label, c => c is '0'..='9')
  quantity = digits.parse_digits(10) else return (none, label)
  rest = after.trim()
  for sign in ["x ", "X ", "× "] {
    if rest.strip_prefix(sign) is some(name) { return (quantity, name) }
  }

  whole = labels.read(label)
  is_size = whole is some(it) and not it.name.starts_with(digits)
  if is_size or label.lower_ascii().starts_with("7 up") { return (none, label) }

  size = labels.read(rest)?.size
  is_quantity = after.starts_with(" ") and size != sizes.unlabeled and size == whole?.size
  if is_quantity { (quantity, rest) } else { (none, label) }
}

// A charge needn't have a price that can be read, as in "Discount -$2.00" or "Shipping FREE".
fn is_charge(words: [Str]) -> Bool {
  line = words.join(" ")
  if not charges.has_word(line) { return false }
  text = split_price(words).map(((rest, _)) => rest.join(" ")) else line
  (quantity, label) = split_quantity(text)
  quantity is none and not charges.states_size(label)
}

fn read_item(words: [Str], day: Day?) -> Entry? {
  (rest, price) = try split_price(words)
  text = rest.join(" ")
  (quantity, label) = split_quantity(text)
  Entry { day, label, packs: quantity else 1, price }
}

// "Delivered February 2" is a heading with no year. The 1 in "Sal de mar 1 kg" is no day.
fn is_named_by_day(label: Str) -> Bool {
  dates.names_day(unicode.words(label))
    and dates.names_day(unicode.words(labels.read(label)?.name else label))
}

// Returns none for a line that starts a new order, whose date it stores in `day`.
pub fn read(line: Str, edit day: Day?, is_day_first: Bool) -> Entry? {
  words = unicode.words(line)
  reads_as_charge = is_charge(words)
  if reads_as_charge and not charges.starts_order(words, ends_in_price(words)) {
    fail Problem.not_goods
  }

  if dates.is_deadline(words) { fail Problem.deadline }

  date = dates.find(words, is_day_first)
  if date is some(found) and found.start == 0 {
    day = found.day
    if found.end == words.size { return none }
    if is_charge(words[found.end..]) { fail Problem.not_goods }
    return read_item(words[found.end..], day) else fail Problem.no_price
  }

  is_heading = line.trim().lower_ascii().starts_with("order")
  item = if is_heading { none } else { read_item(words, day) }
  if date is some(found) {
    day = found.day

    // The price is probably the order's total, but the line is reported in case it isn't.
    if item is not none { fail Problem.not_goods }
    return none
  }

  if item is some(it) and not reads_as_charge and not is_named_by_day(it.label) { return item }

  // The items under a date that can't be read mustn't join the order before.
  if dates.resembles(words) {
    day = none
    fail Problem.no_date
  }

  fail if is_heading { Problem.not_goods } else { Problem.no_price }
}
