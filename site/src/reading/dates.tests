import ../rules/calendar

fn found(text: Str, is_day_first: Bool = false) -> Text {
  date = find(unicode.words(text), is_day_first) else return "none"
  "{calendar.date_of(date.day)}"
}

test "the usual ways to write a date" {
  expect found(each("2027-03-04", "2027/3/4", "2027-03-04T10:00:00Z", "3/4/27")) == "2027-03-04"
  expect found(each("March 4, 2027", "4th Mar. 2027", "04-MAR-27")) == "2027-03-04"
  expect found("Order 12 placed at 10:11:12 on Thu, Mar 4, 2027:") == "2027-03-04"
  expect found("4.3.2027", is_day_first: true) == "2027-03-04"
  expect found("Sept 4 2026") == "2026-09-04"
}

test "what isn't a date" {
  expect found(each("2027-02-30", "13/1/2027", "March 4", "1 2 27", "1/1/1927", "")) == "none"
  expect has_loose_date_pieces(unicode.words(each("2027-02-30", "13/1", "Order of March 4")))
  expect not has_loose_date_pieces(unicode.words(each("Order #1234", "Thank you", "Rice 1.5 kg")))
}

test "the tests for a date tell these apart, as the table in dates.stet says" {
  for passed, text in ["Thank you", "112-345-678", "Feb 2027", "2/1", "Feb 2", "Feb 2, 2027"] {
    words = unicode.words(text)
    answers = [
      has_full_date(words), has_day_by_month_name(words), has_day_and_month(words),
      has_date_shape(words), has_loose_date_pieces(words),
    ]

    for at, answer in answers { expect (text, answer) == (text, at >= answers.size - passed) }
  }
}
