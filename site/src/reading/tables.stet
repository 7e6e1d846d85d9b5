// Reads rows that were exported as CSV, or copied from a spreadsheet.
import csv
import unicode
import ../rules/calendar { Day }
import ./charges
import ./dates
import ./entries { Entry, Price, Problem }
import ./kinds
import ./numbers
import ./quantities
import ./receipts

pub type Column = date | item | size | quantity | price | total | other

table column_named(title: Str) -> Column {
  "date" or "order date" or "ordered" or "purchase date" or "delivery date" => :date
  "item" or "product" or "name" or "description" or "title" => :item
  "item name" or "product name"           => :item
  "size" or "pack size" or "package size" => :size
  "qty" or "quantity" or "pack"           => :quantity
  "qty ordered" or "quantity ordered" or "item quantity" => :quantity
  "price" or "unit price" or "price each" or "each" or "item price" => :price
  "total" or "line total" or "item total" or "total price" or "amount" or "cost" => :total
  else                                    => :other
}

pub data Layout { separator: csv.Separator, columns: List<Column> }

const separators: List<csv.Separator> = ['\t', ';', '|', ',']

fn cells_of(line: Str, separator: csv.Separator) -> List<Text> {
  // A stray quote, as in 12" pizza, isn't CSV's quoting, so such a line is split as it stands.
  rows = csv.rows(line, separator) catch _ {
    [line.split(separator).list().map(cell => Text(cell))]
  }

  rows.flat_map(row => row.map(cell => Text(unicode.trim(cell))))
}

// "Name" may be the customer's, and "Pack" the number in a case, so these give way to other titles.
const vague_titles = ["name", "pack"]

fn columns_titled(cells: [Text]) -> List<Column> {
  titles = cells.map(cell => kinds.plain_words(cell).join(" "))
  plain = titles.filter(title => not vague_titles.has(title)).map(title => column_named(title))
  titles.map(title => {
    column = column_named(title)
    if vague_titles.has(title) and plain.has(column) { Column.other } else { column }
  })
}

// Returns the layout that this line announces, if it is a header.
pub fn header(line: Str) -> Layout? {
  if not line.lower_ascii().contains("date") and not line.lower_ascii().contains("ordered") {
    return none
  }

  for separator in separators {
    columns = columns_titled(cells_of(line, separator))
    if columns.has(:date) and columns.has(:item) { return Layout { separator, columns } }
  }

  none
}

// Without a header, a row has to be a date, an item, perhaps a quantity, and a price.
pub fn plain_layout(line: Str) -> Layout? {
  for separator in separators {
    cells = cells_of(line, separator)
    if cells.size is not 3 | 4 or numbers.read_price(cells[cells.size - 1]) is none { continue }
    if day_in(cells[0], true) is none and day_in(cells[0], false) is none { continue }
    if ends_in_split_date(cells) or (separator == ',' and is_dated_item(line, cells)) { continue }
    if cells.size == 3 { return Layout { separator, columns: [:date, :item, :price] } }
    return Layout { separator, columns: [:date, :item, :quantity, :price] }
  }

  none
}

// The year in "Delivered 1 Feb 2027, return by Mar 9, 2027" is no cell of its own.
fn ends_in_split_date(cells: [Text]) -> Bool {
  [.., before, year] = cells else return false
  if not dates.is_year(year) { return false }
  [.., month, day] = unicode.words(before) else return false
  dates.has_full_date([month, day, year[..]])
}

// "2027-01-04 Tea, Qty 2, $6.00" and "2027-01-04 Tea, green 3,50 €" are lines of an email, though
// their commas make cells. A row has nothing after its date in that cell, unless it's a time.
fn is_dated_item(line: Str, cells: [Text]) -> Bool {
  first = unicode.words(cells[0])
  if first.size < 2 { return false }
  date = dates.find(first, true) else dates.find(first, false) else return false
  next = first.get(date.end) else return false
  if next.cut(':') is (hour, some(_)) and hour.parse_digits(10) is not none { return false }

  words = unicode.words(line)
  price = words.last_where(word => not numbers.currencies.has(word)) else ""
  has_decimal_comma = price.cut(',') is (_, some(cents)) and not cents.has('.')
  receipts.ends_in_price(words) and (has_decimal_comma or quantities.find(line) is not none)
}

fn day_in(cell: Str, is_day_first: Bool) -> Day? {
  dates.find(unicode.words(cell), is_day_first)?.day
}

// Whether this line has enough cells to be a row. A row may leave off some at the end.
// `is_in_table` is false once an email has begun below the table.
pub fn Layout.fits(self, line: Str, is_in_table: Bool) -> Bool {
  cells = cells_of(line, @separator)
  cells.size >= min(3, @columns.size)
    and not @is_from_email(line, cells)
    and (is_in_table or @could_resume_table(line, cells))
}

// An email's "Ann Lee, 12 High St, Bath" would end its order if it were a row with a bad date, and
// its "5 Jan 10 to 11 am, front door, Ann Lee" would move it to 2010.
fn Layout.could_resume_table(self, line: Str, cells: [Text]) -> Bool {
  if @cell(cells, :date).is_empty() or @has_price_cell(cells) { return true }
  words = unicode.words(line)
  dates.has_date_shape(words) and dates.find(words, true) == dates.find_in_email(words, true)
}

fn Layout.has_price_cell(self, cells: [Text]) -> Bool {
  [Column.price, Column.total].any(it => numbers.read_price(@cell(cells, it)) is not none)
}

// An email's lines have commas too, as "Monday, Feb 1, 2027" and "Tea, green, 50 g $3.00" do. They
// have a date or a price, but not in the cell for it.
fn Layout.is_from_email(self, line: Str, cells: [Text]) -> Bool {
  if @separator != ',' { return false }
  if cells.size <= @columns.size and ends_in_split_date(cells) { return true }
  if is_dated_item(line, cells) { return true }
  if @columns.find(:date) is some(at) and cells.get(at) is some(date) {
    if date.is_empty() or dates.has_full_date(unicode.words(date)) { return false }
  }

  words = unicode.words(line)
  dates.has_full_date(words)
    or (not @has_price_cell(cells)
      and (receipts.ends_in_price(words) or dates.has_day_and_month(words)))
}

fn Layout.cell(self, cells: [Text], column: Column) -> Text {
  position = @columns.find(column) else return ""
  cells.get(position) else ""
}

// A row whose date is blank belongs to the order above it, which was on `day`. Any other row stores
// its own date there, even if it's then left out.
pub fn Layout.read(self, line: Str, edit day: Day?, is_day_first: Bool) -> Entry {
  cells = cells_of(line, @separator)
  (date, quantity) = (@cell(cells, :date), @cell(cells, :quantity))
  price_each = numbers.read_price(@cell(cells, :price)).map(price => Price.each(price))
  total = numbers.read_price(@cell(cells, :total)).map(price => Price.total(price))
  label = "{@cell(cells, :item)} {@cell(cells, :size)}"

  // A row such as "Total,,,21.00" has its word where the date would be.
  is_charge =
    quantity.is_empty() and charges.has_word("{date} {label}") and not charges.states_size(label)
  keeps_day = date.is_empty() or (is_charge and not charges.starts_order(unicode.words(date)))
  if not keeps_day { day = day_in(date, is_day_first) }

  if cells[min(cells.size, @columns.size)..].any(cell => not cell.is_empty()) {
    fail Problem.extra_cells
  }

  Entry {
    day,
    label,
    packs: if quantity.is_empty() { 1 } else { numbers.read_whole(quantity) },
    price: if price_each is none { total } else { price_each },
    is_charge,
  }
}
