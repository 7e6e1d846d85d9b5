import ../rules/calendar

fn found(text: Str, is_day_first: Bool = false) -> Text {
  date = find(unicode.words(text), is_day_first) else return "none"
  "{calendar.date_of(date.day)}"
}

test "the usual ways to write a date" {
  expect found(each("2027-03-04", "2027/3/4", "2027-03-04T10:00:00Z", "3/4/27")) == "2027-03-04"
  expect found(each("March 4, 2027", "4th Mar. 2027", "04-MAR-27")) == "2027-03-04"
  expect found("Order 12 placed at 10:11:12 on Thu, Mar 4, 2027:") == "2027-03-04"
  expect found("4.3.2027", is_day_first: true) == "2027-03-04"
  expect found("Sept 4 2026") == "2026-09-04"
}

test "what isn't a date" {
  expect found(each("2027-02-30", "13/1/2027", "March 4", "1 2 27", "1/1/1927", "")) == "none"
  expect resembles(unicode.words(each("2027-02-30", "13/1", "Order of March 4")))
  expect not resembles(unicode.words(each("Order #1234", "Thank you", "Rice 1.5 kg")))
}
