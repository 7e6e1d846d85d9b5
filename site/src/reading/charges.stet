// Tells an order's totals, fees and payments from its goods. A line is a charge if it has one of
// these words, and states neither a pack size nor a quantity.
import unicode
import ../rules/sizes
import ./dates
import ./labels
import ./numbers

// A plural counts only if it's listed, since "PG Tips" is tea.
table is_charge_word(word: Str) -> Bool {
  "total" or "subtotal" or "tax" or "taxes" or "vat" => true
  "fee" or "fees" or "tip" or "shipping" or "delivery" => true
  "discount" or "savings" or "coupon" or "voucher" or "refund" => true
  "balance" or "payment" or "paid"             => true
  "visa" or "mastercard" or "amex" or "paypal" => true
  else                                         => false
}

fn words_in(lower: Str) -> List<Str> {
  unicode.split_where(lower, c => not unicode.is_word_char(c)).filter(is_charge_word)
}

pub fn has_word(text: Str) -> Bool { not words_in(text.lower_ascii()).is_empty() }

// Neither "(2 items)" nor the card's number in "Visa x1234" is a size, though each can read as one.
pub fn states_size(label: Str) -> Bool {
  words = unicode.words(label)
    .map(word => unicode.trim_where(word, c => c is '(' | ')' | ':' | ',').lower_ascii())
  var kept = List<Text>()
  for position, word in words {
    next = words.get(position + 1) else ""
    counts_items = next is "item" | "items" and word.parse_digits(10) is not none
    ending = word.strip_prefix("x") else (if next.is_empty() { word[..] } else { "" })
    is_card = ending.size == 4 and ending.parse_digits(10) is not none
    if not counts_items and not is_card { kept.push(word) }
  }

  size = labels.read(kept.join(" "))?.size else return false

  // Nor does a pack hold half an item, as "1/2 price savings" would.
  if size.unit == :item { size.amount % sizes.one_item == 0 } else { size != sizes.unlabeled }
}

// Whether a line that reads as a charge is also an order's heading, as "Feb 2, 2027, total $9.00"
// is. The date in "Paid on Feb 2, 2027" is no order's.
pub fn starts_order(words: [Str]) -> Bool {
  first = words.find_where(has_word) else return true
  line = words.join(" ").lower_ascii()
  if line.starts_with("order") {
    return is_dated_within(words, words.size) or dates.has_loose_date_pieces(words[..first])
  }

  dates.has_day_and_month(words[..first])
}

// Whether a line with no price at its end gives a delivery's day, as in "Tesco delivery Feb 2".
pub fn dates_delivery(words: [Str]) -> Bool {
  line = words.join(" ").lower_ascii()
  found = words_in(line)
  if found.is_empty() or found.any(word => word != "delivery") { return false }

  own = words[..dates.length_before_deadline(words)]
  if not numbers.currencies.any(sign => line.contains(sign)) { return dates.has_day_and_month(own) }

  // The sum in "Your delivery of $54.20 is on Feb 2, 2027" is the order's, and not a fee.
  (line.starts_with("delivery") or line.starts_with("your delivery"))
    and is_dated_within(words, own.size)
}

// Whether an email's line has a full date in its first `length` words, either way round.
fn is_dated_within(line: [Str], length: Size) -> Bool {
  [true, false].any(
    is_day_first => dates.find_in_email(line, is_day_first) is some(it) and it.end <= length
  )
}
