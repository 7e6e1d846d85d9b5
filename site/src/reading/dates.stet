// Finds dates as people and shops write them. `find` and `find_in_email` read one. Where there may
// be only part of a date, these say how much of one there is:
//
//                           "Feb 2, 2027"  "Feb 2"  "2/1"  "Feb 2027"  "112-345-678"
//   has_full_date           yes
//   has_day_by_month_name   yes            yes
//   has_day_and_month       yes            yes      yes
//   has_date_shape          yes            yes      yes    yes
//   has_loose_date_pieces   yes            yes      yes    yes         yes
import time
import unicode
import ../rules/calendar { Day }

// A date, the position of its first word, and the position after its last.
pub data Found { day: Day, start: Size, end: Size }

fn month_named(word: Str) -> Int? {
  if word.size < 3 { return none }
  name = word.lower_ascii()
  1 + try time.month_names.find_where(month => month.lower_ascii().starts_with(name))
}

const ordinal_suffixes = ["st", "nd", "rd", "th"]

// Reads 3, 03 or 3rd.
fn number_in(word: Str) -> Int? {
  (digits, suffix) = unicode.split_prefix_where(word, c => c is '0'..='9')
  if suffix.is_empty() or ordinal_suffixes.has(suffix) { digits.parse_digits(10) } else { none }
}

fn day_of(year: Str, month: Int, day: Str) -> Day? {
  number = try year.parse_digits(10)
  full_year = if year.size == 2 { 2000 + number } else { number }
  if full_year < 2000 { return none }
  time.Date.of(full_year, month, try number_in(day))?.day_number()
}

fn pieces_of(text: Str) -> List<Str> {
  pieces = unicode.split_where(text, c => c is ' ' | '-' | '/' | '.' | ',' | ':' | '(' | ')')
  pieces.filter(piece => not piece.is_empty())
}

fn read_exactly(text: Str, is_day_first: Bool) -> Day? {
  is_timestamp = text.size > 10 and text[10] == 'T' and text[4] == '-'
  [a, b, c] = pieces_of(if is_timestamp { text[..10] } else { text }) else return none
  if month_named(a) is some(month) { return day_of(c, month, b) }
  if month_named(b) is some(month) { return day_of(c, month, a) }

  // Three numbers with spaces or colons between them are something else, such as a time.
  if text.has(' ') or text[a.size] == ':' { return none }
  if a.size == 4 { return day_of(a, try number_in(b), c) }
  if is_day_first { day_of(c, try number_in(b), a) } else { day_of(c, try number_in(a), b) }
}

// Returns the first date in these words. `is_day_first` says how to read one such as 3/4/2027.
pub fn find(words: [Str], is_day_first: Bool) -> Found? {
  first_date(words, is_day_first, is_email: false)
}

// Returns the first date in the whole of an email's line, where fewer numbers count as years.
pub fn find_in_email(line: [Str], is_day_first: Bool) -> Found? {
  first_date(line, is_day_first, is_email: true)
}

fn first_date(words: [Str], is_day_first: Bool, is_email: Bool) -> Found? {
  for start in 0..words.size {
    for end in [start + 1, start + 3] {
      if end > words.size { break }
      day = read_exactly(words[start..end].join(" "), is_day_first) else continue
      if not may_end_in_hour(words[start..end], words[end..], is_email) {
        return Found { day, start, end }
      }
    }
  }

  none
}

// Whether the two digits that were read as a date's year may be an hour. It takes two rules, since
// tables and emails differ. In a table a time often follows the year, as in "4 Jan 27 10:30", so
// only "am" or "pm" can show that it's an hour. An email has too many ways to go on after an hour,
// as in "January 5, 10 to 11" or "5 Jan 12 noon", so there any word or number casts doubt on it.
fn may_end_in_hour(date: [Str], after: [Str], is_email: Bool) -> Bool {
  next = after.first() else return false
  if date[date.size - 1].size == 2 and plain(next) is "am" | "pm" | "a.m" | "p.m" { return true }
  is_email and after.any(word => word.chars.any(is_alphanumeric)) and has_loose_year(date.join(" "))
}

// Whether a date has a month's name, and ends in two digits that aren't tied on as in "4-Jan-27".
fn has_loose_year(date: Str) -> Bool {
  [a, b, year] = pieces_of(date) else return false
  if year.size != 2 or (month_named(a) is none and month_named(b) is none) { return false }
  (to_year, _) = unicode.split_suffix_where(date, c => c is not '0'..='9')
  (_, marks) = unicode.split_suffix_where(to_year[..to_year.size - 2], c => not is_alphanumeric(c))
  not unicode.trim_where(marks, is_joint).is_empty()
}

fn plain(word: Str) -> Text {
  unicode.trim_where(word, c => c is '(' | ':' | ',' | '.').lower_ascii()
}

fn is_alphanumeric(c: Char) -> Bool { unicode.is_letter(c) or c is '0'..='9' }

fn is_joint(c: Char) -> Bool { c is '-' | '/' | '.' }

pub fn is_year(digits: Str) -> Bool { digits.parse_digits(10) is some(1_900..=2_099) }

pub fn has_year(words: [Str]) -> Bool {
  unicode.split_where(words.join(" "), c => c is not '0'..='9').any(is_year)
}

// Whether a date can be read from these words, either way round.
pub fn has_full_date(words: [Str]) -> Bool {
  find(words, true) is not none or find(words, false) is not none
}

// Whether these words have a day beside a month's name, as "February 2" and "2nd Feb" do.
pub fn has_day_by_month_name(words: [Str]) -> Bool {
  pieces = pieces_of(words.join(" "))
  any at in 1..pieces.size {
    is_day_of(pieces[at - 1], pieces[at]) or is_day_of(pieces[at], pieces[at - 1])
  }
}

fn is_day_of(day: Str, month: Str) -> Bool {
  number_in(day) is some(1..=31) and month_named(month) is not none
}

fn has_full_or_named_day(words: [Str]) -> Bool {
  has_full_date(words) or has_day_by_month_name(words)
}

// Whether these words give a day in any way, even as "2/1" or the impossible "2027-02-30" does.
pub fn has_day_and_month(words: [Str]) -> Bool {
  has_full_or_named_day(words) or any at in 0..words.size { is_day_in_digits(words[at..]) }
}

fn is_day_in_digits(words: [Str]) -> Bool {
  pieces = pieces_of(words[0])
  match pieces.map(piece => number_in(piece)) {
    [some(a), some(b)] => words[0].has('/')
      and 1 <= min(a, b) <= 12
      and max(a, b) <= 31
      and plain(words.get(1) else "") is not "price" | "off"
    [some(_), some(_), some(_)] => is_year(pieces[0]) or is_year(pieces[2])
    else => false
  }
}

// Whether these words have something that's shaped like a date, even an impossible one. The numbers
// of an order, a phone or a time haven't that shape.
pub fn has_date_shape(words: [Str]) -> Bool {
  text = words.join(" ").lower_ascii()
  has_month_by_number(text)
    or joined_numbers(text).any(is_numeric_shape)
    or has_spaced_slashes(text)
    or has_full_date(words)
}

fn has_month_by_number(text: Str) -> Bool {
  pieces = unicode
    .split_where(text, c => not unicode.is_word_char(c))
    .filter(piece => piece is not "" | "of")
  any at in 1..pieces.size {
    is_month_by(pieces[at - 1], pieces[at]) or is_month_by(pieces[at], pieces[at - 1])
  }
}

fn is_month_by(number: Str, month: Str) -> Bool {
  number_in(number) is not none and month_named(month) is not none
}

// Returns each run of numbers with the marks that join them, such as 30/02/27 for "30th/02/27."
fn joined_numbers(text: Str) -> List<Text> {
  var bare = Text(text)
  for suffix in ordinal_suffixes { bare = bare.replace(suffix, "") }

  unicode
    .split_where(bare, c => c is not '0'..='9' and not is_joint(c))
    .map(run => Text(unicode.trim_where(run, is_joint)))
}

// A date keeps its shape when a time or another date is tied to it, as in "2/1/2027-10:00".
fn is_numeric_shape(run: Str) -> Bool {
  by_hyphen = run.split('-').list()
  is_three_numbers(run)
    or by_hyphen.any(is_three_numbers)
    or run.split('/').list().any(is_three_numbers)
    or by_hyphen.all(is_two_numbers)
}

// "30 / 02 / 2027" is shaped like a date, but "Page 1 / 2" and "4.5 / 5" aren't.
fn has_spaced_slashes(text: Str) -> Bool {
  joined_numbers(text.replace(" / ", "/"))
    .any(run => run.split('/').list().size == 3 and is_three_numbers(run))
}

fn is_three_numbers(run: Str) -> Bool {
  unicode.split_where(run, is_joint).map(digits => digits.size).sorted() is [1 | 2, 1 | 2, 1..=4]
}

fn is_two_numbers(run: Str) -> Bool {
  run.has('/') and unicode.split_where(run, is_joint).map(digits => digits.size) is [1 | 2, 1 | 2]
}

// Whether these words have the makings of a date, however they're arranged: a month's name and a
// number anywhere, or a word of several numbers.
pub fn has_loose_date_pieces(words: [Str]) -> Bool {
  text = words.join(" ")
  pieces = pieces_of(text)
  names_month = pieces.any(piece => month_named(piece) is not none)
  (names_month and pieces.any(piece => number_in(piece) is not none))
    or words.any(word => pieces_of(word).count(piece => number_in(piece) is not none) >= 3)
    or words.any(
      word => word.has('/') and pieces_of(word).all(piece => number_in(piece) is not none)
    )
}

table starts_deadline(word: Str, next: Str) -> Bool {
  "use" or "sell" or "best"         | "by"     => true
  "best"                            | "before" => true
  "return" or "returns" or "valid"  | _        => true
  "expire" or "expires" or "expiry" | _        => true
  _                                 | _        => false
}

// Whether a line's first date is the last day for something, as in "Use by Feb 3, 2027".
pub fn is_deadline(words: [Str]) -> Bool {
  at = deadline_start(words) else return false
  has_full_or_named_day(words[at..]) and not has_full_or_named_day(words[..at])
}

fn deadline_start(words: [Str]) -> Size? {
  lower = words.map(plain)
  for at, word in lower {
    if starts_deadline(word, lower.get(at + 1) else "") { return at }
  }

  none
}

// Returns how many words come before a deadline, or before an offer's "until Feb 3".
pub fn length_before_deadline(words: [Str]) -> Size {
  end = deadline_start(words) else words.size
  for at, word in words[..end] {
    is_ending = plain(word) is "until" | "ends" | "exp"
    if is_ending and has_day_and_month(words[at + 1..min(at + 3, words.size)]) { return at }
  }

  end
}
