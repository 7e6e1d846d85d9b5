// Finds the quantity in an email's line such as "Coffee 250 g (Qty: 2) $12.00".
import unicode
import ./numbers

// A line that's cut at its quantity. `packs` is none if the number isn't a whole one.
pub data Stated { before: Str, packs: Int?, after: Str }

// Returns the first "Qty" or "Quantity" that a number follows.
pub fn find(line: Str) -> Stated? {
  var rest = line
  while not rest.is_empty() {
    (_, from_word) = unicode.split_prefix_where(rest, c => not unicode.is_word_char(c))
    (letters, after_letters) = unicode.split_prefix_where(from_word, unicode.is_letter)
    is_named = letters.equals_no_case_ascii("qty") or letters.equals_no_case_ascii("quantity")
    if is_named and split_number(after_letters) is some((number, after)) {
      before = line[..line.size - from_word.size]
      return Stated { before, packs: numbers.read_whole(number), after }
    }

    rest = unicode.split_prefix_where(from_word, unicode.is_word_char).1
  }

  none
}

// Takes the number from the front of ": 2) $12.00". It may be one such as 1.5, 1/2 or -1, but the
// 50 in "50g" is part of a size.
fn split_number(text: Str) -> (Str, Str)? {
  (_, start) = unicode.split_prefix_where(text.strip_prefix(".") else text, c => c is ' ' | ':')
  (run, _) = unicode.split_prefix_where(start, c => c is '0'..='9' | '.' | ',' | '/' | '-')
  (number, _) = unicode.split_suffix_where(run, c => c is not '0'..='9')
  after = start[number.size..]
  (touching, _) = unicode.split_prefix_where(after, unicode.is_word_char)
  if number.is_empty() or not touching.is_empty() { none } else { (number, after) }
}

fn is_separator(c: Char) -> Bool { c is ' ' | ',' | ';' | ':' | '|' | '-' | '–' }

// Returns the line without the quantity, or the brackets and the marks that set it off.
pub fn Stated.rest(self) -> Text {
  var before = without_end(@before), after = without_start(@after)
  if before.ends_with("(") and after.starts_with(")") {
    before = without_end(before[..before.size - 1])
    after = without_start(after[1..])
  }

  // A bracket that holds a size too, as in "(250 g, Qty 2)", stays with that.
  if before.ends_with("(") or after.starts_with(")") { before + after } else { "{before} {after}" }
}

fn without_end(text: Str) -> Str { unicode.split_suffix_where(text, is_separator).0 }

// A mark that touches what follows may be part of a price, as in "-$2.00" or ".50".
fn without_start(text: Str) -> Str {
  (marks, _) = unicode.split_prefix_where(text, c => is_separator(c) or c == '.')
  (loose, _) = unicode.split_suffix_where(marks, c => c is '-' | '–' | '.' | ',')
  text[if marks.size == text.size { marks.size } else { loose.size }..]
}
