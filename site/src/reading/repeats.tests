// Purchases that are in a history twice, because two of its parts overlap.
import ./entries { Problem }
import ./fixtures { problems, purchases, today }
import ./history

test "a purchase is a repeat just if its date, name, size, quantity and price are all the same" {
  (row, is_alike) = each(
    ("2027-01-04,Coffee 250 g,2,6.00", true),
    ("Jan 4 2027,COFFEES (0.25 kg),2,$6", true),
    ("2027-01-05,Coffee 250 g,2,6.00", false),
    ("2027-01-04,Roast 250 g,2,6.00", false),
    ("2027-01-04,Coffee 500 g,2,6.00", false),
    ("2027-01-04,Coffee 2 x 125 g,2,6.00", false),
    ("2027-01-04,Coffee 250 g,1,6.00", false),
    ("2027-01-04,Coffee 250 g,2,6.01", false),
  )

  text = "Jan 4, 2027\n2 x Coffee 250 g $12.00\nDate,Item,Qty,Price\n{row}"
  expect purchases(text).size == if is_alike { 1 } else { 2 }
  expect problems(text) == if is_alike { [(4, :repeat)] } else { [] }
}

test "a part begins at a header, or at a line that starts an order, and nowhere else" {
  (text, repeated) = each(
    ("Jan 4, 2027\nTea $3\n\nThank you\nPaid on Jan 4, 2027\nTea $3", false),
    ("Jan 4, 2027\nTea $3\nOrder placed Jan 4, 2027, total $3.00\nTea $3", true),
    ("2027-01-04 Tea $3\n2027-01-04 Tea $3", true),
    ("2027-01-04,Tea,3\n2027-01-05,Soap,2\n2027-01-04,Tea,3", false),
    ("2027-01-04,Tea,3\nDate,Item,Price\n2027-01-04,Tea,3", true),
  )

  expect problems(text).any(((_, problem)) => problem == :repeat) == repeated
}

type Pick = Int where 0 <= it < 4
type Parts = List<List<Pick>> where it.size <= 5

test "alike purchases count as often as one part has them, and the later extras are listed" (
  parts: Parts,
) {
  var lines = List<Text>()
  var so_far = List<Pick>()
  var kept = List<Text>()
  var extras = List<(Int, Problem)>()
  for at, part in parts {
    is_table = at % 2 == 0
    lines.push(if is_table { "Date,Item,Qty,Price" } else { "Jan 4, 2027" })
    for pick in part {
      lines.push(if is_table { "2027-01-04,Tea,2,{pick}" } else { "2 x Tea ${2 * pick}" })
      so_far.push(pick)
      if parts.any(other => other.count(it => it == pick) >= so_far.count(it => it == pick)) {
        kept.push("2027-01-04|tea||2|{pick}.00")
      } else {
        extras.push((lines.size, :repeat))
      }
    }
  }

  expect purchases(lines.join("\n")) == kept
  expect problems(lines.join("\n")) == extras
}

// Some of these disagree about which way round the dates are, and one begins in mid-order.
const pastes = [
  "Date,Item,Qty,Price\n2027-01-04,Soap,1,2\n,Tea,2,3\n2027-01-04,Soap,1,2",
  "Date,Item,Qty,Price\n,Rice,1,4\n2027-01-11,Tea,2,3",
  "Date,Item,Price\n25/1/2027,Oats,4\n1/2/2027,Tea,3",
  "1/25/2027\nOats $4",
  "15/3/2027\nTea $3",
  "Order placed January 4, 2027\nDelivered January 5\nSoap $2\n2 x Tea $6\nTotal $8",
  "2027-02-01 Tea $3\n2027-02-01 Soap $2",
]

test "pasting a table or an email again changes no purchase" (picks: List<u8>, again: u8) {
  set_time_limit(120s)
  if picks.is_empty() { return }
  picked = picks.map(pick => pastes[pick % pastes.size])
  text = picked.join("\n")
  is_day_first = each(false, true)
  expect purchases("{text}\n{picked[again % picked.size]}", is_day_first: is_day_first)
    == purchases(text, is_day_first: is_day_first)
}

test "a row with no date still belongs to the order above a repeated header" {
  text = "Date,Item,Price\n2027-01-04,Soap,2\nDate,Item,Price\n,Tea,3"
  expect purchases(text) == ["2027-01-04|soap||1|2.00", "2027-01-04|tea||1|3.00"]
}

test "a repeat is no sign that its date is the other way round" {
  found = history.read("2027-01-02,Tea,3\nDate,Item,Price\n1/2/2027,Tea,3", today, false)
  expect found.purchases.size == 1 and found.has_unclear_dates
}
