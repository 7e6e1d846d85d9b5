// Numbers and prices as shops write them.
import ../rules/products { Money }

pub const currencies = ["$", "£", "€"]

// Nothing in a household's order runs to a million.
const max_whole_digits = 6

// Reads a number such as 2, 1.5, 1,5 or 1,250.00, in thousandths.
pub fn read_thousandths(text: Str) -> Int? {
  (whole, fraction) = split_at_decimal_mark(text)
  digits = try without_grouping(whole)
  if digits.size > max_whole_digits or fraction.size > 3 { return none }
  if digits.is_empty() and fraction.is_empty() { return none }
  "{digits}{fraction}{"0".repeat(3 - fraction.size)}".parse_digits(10)
}

// The last mark is the decimal one, unless it's a comma that sets off thousands.
fn split_at_decimal_mark(text: Str) -> (Str, Str) {
  at = text.bytes.find_last_where(byte => byte is '.' | ',') else return (text, "")
  (whole, fraction) = (text[..at], text[at + 1..])
  is_grouping = text[at] == ',' and fraction.size == 3 and whole != "0"
  if is_grouping { (text, "") } else { (whole, fraction) }
}

fn without_grouping(whole: Str) -> Text? {
  marked = whole.replace(".", ",")
  groups = marked.split(',').list()
  if groups[1..].any(group => group.size != 3) { return none }
  groups.join("")
}

// Reads a price, with or without a currency's sign on either side.
pub fn read_price(text: Str) -> Money? {
  var number = text.trim()
  for sign in currencies {
    number = number.strip_prefix(sign) else number.strip_suffix(sign) else number
  }

  thousandths = try read_thousandths(number.trim())
  if thousandths % 10 == 0 { Money.units(thousandths / 10) } else { none }
}

pub fn read_whole(text: Str) -> Int? {
  thousandths = try read_thousandths(text.trim())
  if thousandths % 1_000 == 0 { thousandths / 1_000 } else { none }
}
