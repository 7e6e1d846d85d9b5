// Histories that have some purchases twice, because two of their tables or emails overlap.
import test_tabs { css }
import ./visits { on_both_days, open_with, ordered, preview, sums }

with test_tabs

const header = "Date,Item,Quantity,Price"

fn coffee_rows(days: [Str]) -> Text { days.map(day => "{day},Coffee 250 g,2,6.00").join("\n") }

const first_export = "{header}\n{coffee_rows(["2026-12-07", "2027-01-04"])}"
const later_rows = coffee_rows(["2027-01-04", "2027-02-01"])

test "an order that's in two exports counts once" {
  second = each("{header}\n{later_rows}", on_both_days("2 x Coffee 250 g $12.00"))
  tab = open_with("{first_export}\n{second}")
  expect ordered(tab) == ["2 × Coffee"] and sums(tab)[2] == "$18.95"
  expect preview(tab) == ("Found 3 purchases of 1 product in 3 orders.", [5])
  expect tab.has_text(
    css("#skipped li"),
    "It's a repeat of a purchase in an earlier table or email.",
  )
}

test "a line that's twice in one table, or at another price, counts twice" {
  one_table = "{first_export}\n{later_rows}"
  dearer = "2027-01-04,Coffee 250 g,2,6.50\n{coffee_rows(["2027-02-01"])}"
  (text, repeats): (Text, List<Int>) = each(
    (one_table, []),
    ("{one_table}\n{one_table}", [7, 8, 9, 10]),
    ("{first_export}\n{header}\n{dearer}", []),
  )

  tab = open_with(text)
  expect ordered(tab) == ["3 × Coffee"] and sums(tab)[2] == "$24.95"
  expect preview(tab) == ("Found 4 purchases of 1 product in 3 orders.", repeats)
}
