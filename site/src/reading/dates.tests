import ../rules/calendar
import ./fixtures { problems, purchases }

fn found(text: Str, is_day_first: Bool = false) -> Text {
  date = find(unicode.words(text), is_day_first) else return "none"
  "{calendar.date_of(date.day)}"
}

test "the usual ways to write a date" {
  expect found(each("2027-03-04", "2027/3/4", "2027-03-04T10:00:00Z", "3/4/27")) == "2027-03-04"
  expect found(each("March 4, 2027", "4th Mar. 2027", "04-MAR-27")) == "2027-03-04"
  expect found("Order 12 placed at 10:11:12 on Thu, Mar 4, 2027:") == "2027-03-04"
  expect found("4.3.2027", is_day_first: true) == "2027-03-04"
  expect found("Sept 4 2026") == "2026-09-04"
}

test "what isn't a date" {
  expect found(each("2027-02-30", "13/1/2027", "March 4", "1 2 27", "1/1/1927", "")) == "none"
  expect has_loose_date_pieces(unicode.words(each("2027-02-30", "13/1", "Order of March 4")))
  expect not has_loose_date_pieces(unicode.words(each("Order #1234", "Thank you", "Rice 1.5 kg")))
}

test "the tests for a date tell these apart, as the table in dates.stet says" {
  for passed, text in ["Thank you", "112-345-678", "Feb 2027", "2/1", "Feb 2", "Feb 2, 2027"] {
    words = unicode.words(text)
    answers = [
      has_full_date(words), has_day_by_month_name(words), has_day_and_month(words),
      has_date_shape(words), has_loose_date_pieces(words),
    ]

    for at, answer in answers { expect (text, answer) == (text, at >= answers.size - passed) }
  }
}

// Expects a line between two items to be listed, and to take the second out of its order just if it
// has a date's shape. That's whether or not there's a table above the email.
fn expect_shape(line: Str, is_shaped: Bool) {
  for above in ["", "Date,Item,Qty,Price\n"] {
    text = "{above}Jan 4, 2027\nSoap $2\n{line}\nTea $3"
    stays = purchases(text).has("2027-01-04|tea||1|3.00")
    expect (text, stays) == (text, not is_shaped)
    if stays {
      expect problems(text).map(it => it.0) == [text.lines().size - 1]
    }
  }
}

test "numbers end an order just if they have a date's shape" {
  mark = each("-", "/", ".", ":")
  for a in 1..=5 {
    for b in 1..=5 {
      pair = "{"9".repeat(a)}{mark}{"9".repeat(b)}"
      expect_shape("Ref {pair} noted", mark == "/" and a <= 2 and b <= 2)
      for c in 1..=5 {
        three = "{pair}{mark}{"9".repeat(c)}"
        is_shaped = mark != ":" and [a, b, c].count(n => n <= 2) >= 2 and max(a, max(b, c)) <= 4
        expect_shape("Order ref {three}, noted", is_shaped)
        expect_shape("Ref {three}{mark}99 noted", false)
      }
    }
  }
}

test "a month's name ends an order just if it's next to a number, or has only of between" {
  month = each("February", "feb.", "MAY", "Sept")
  for number in ["2", "2nd", "30", "2027"] {
    for between in [" ", ", ", "-", " of ", " OF ", " items ", " of the ", " or "] {
      is_shaped = between is not " items " | " of the " | " or "
      expect_shape("Note {number}{between}{month} here", is_shaped)
      expect_shape("Note {month}{between}{number} here", is_shaped)
    }
  }
}

test "no other line of an email ends its order" {
  line = each(
    "Slot 10.00-11.00",
    "Ordered at 10:15:32",
    "Ref 2019-7762-45 Total $5.00",
    "Order 112-1234567-1234567, total $5.00",
    "Delivery ref 2019-7762-45",
    "Order #1234 may be late",
    "Ship to: Ann Lee, 12 High St, Springfield",
    "Rated 4.5/5.0 by shoppers",
    "Rated 4.5 / 5",
    "Page 1 / 2",
  )

  expect_shape(line, false)
}

test "a date that can't be read ends its order, whatever is joined to it" {
  date = each(
    "2027-02-30T10:00:00Z",
    "30.02-2027",
    "30 / 02 / 2027",
    "30th/02/2027",
    "2/1/2027-10:00",
    "2/1-2/3",
    "2027-02-01/2027-02-03",
    "February 2–3, 2027",
    "FEBRUARY 2ND, 2027",
    "(2027-02-30).",
  )

  expect_shape("Delivered {date}", true)
}

test "a date with none of those shapes is still read, and is no less a date the other way round" {
  expect purchases("Jan 4, 2027\nSoap $2\nSent 2,1,2027\nTea $3")[1] == "2027-02-01|tea||1|3.00"
  expect problems("1/25/2027\nSoap $2\nSoap $2\nSent 25,2,2027\nTea $3")
    == [(4, :no_date), (5, :no_date)]
}
