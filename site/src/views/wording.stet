// Puts dates, amounts and the reasons for a quantity into words.
import locale
import ../rules/calendar { Day, date_of }
import ../rules/forecast { Doubt }
import ../rules/lines { Line }
import ../rules/products { Product }
import ../rules/sizes { Amount, PackSize, Unit }
import ../rules/supply { Pace, Supply }

// A date that's further than this from today is given with its year.
const days_without_year = 180

pub fn date(day: Day, today: Day) -> Text {
  locale.date(
    date_of(day),
    if (day - today).abs() > days_without_year { :medium } else { :month_and_day },
  )
}

pub fn weekday_and_date(day: Day) -> Text {
  "{locale.date(date_of(day), :weekday)}, {locale.date(date_of(day), :month_and_day)}"
}

// Returns the word that follows a number of this product, such as "g" or "rolls".
pub fn unit_name(size: PackSize) -> Text {
  match size.unit {
    :pack => "packs"
    :item => size.label.cut_last(' ').1
        .map(noun => Text(if noun is "ct" | "count" { "" } else { noun }))
      else ""
    else => size.unit.symbol
  }
}

pub table handiest_unit(unit: Unit, is_large: Bool) -> Unit {
  :gram or :kilogram                   | true  => :kilogram
  :gram or :kilogram                   | false => :gram
  :milliliter or :centiliter or :liter | true  => :liter
  :milliliter or :centiliter or :liter | false => :milliliter
  _                                    | _     => unit
}

pub fn amount(value: Amount, product: Product) -> Text {
  unit = handiest_unit(product.reference.unit, value >= Unit.kilogram.amount)
  quantity = F64(value) / F64(unit.amount)
  decimals = if quantity >= 10.0 {
    0
  } else if quantity >= 1.0 and unit.scale != :measured {
    1
  } else {
    2
  }

  number = locale.number(quantity, max_decimals: decimals)
  plural = unit_name(PackSize { ..product.reference, unit })
  noun = if number == "1" { plural.strip_suffix("s") else plural } else { plural }
  "{number} {noun}".trim()
}

pub fn pace(of: Pace, product: Product) -> Text {
  weekly = of.used_in(7)
  if weekly >= sizes.one_item { return "{amount(weekly, product)} a week" }
  "{amount(of.used_in(30), product)} a month"
}

// Describes what's at home, or returns none if there is no forecast.
pub fn at_home(line: Line) -> Text? {
  :known(found) = line.item.outlook else return none
  left = if found.supply.left == 0 { "None" } else { amount(found.supply.left, line.item.product) }
  "{left} left, {if found.is_counted { "by your count" } else { "by estimate" }}"
}

// Explains a line's quantity, even if that is none.
pub fn reason(line: Line) -> Text {
  match line.item.outlook {
    :known(forecast) =>
      "{usage(line, forecast.supply)} {stock(line, forecast.supply)} {outcome(line)}".trim()
    :unknown(why) => doubt(line, why)
  }
}

fn usage(line: Line, supply: Supply) -> Text {
  (product, days) = (line.item.product, line.period.home_days())
  habit = "You use about {pace(supply.pace, product)}"
  if days == 0 { return "{habit}, but you're away until the next delivery." }
  "{habit}, which is {amount(supply.pace.used_in(days), product)} for {days.with_noun("day", "days")} at home."
}

fn stock(line: Line, supply: Supply) -> Text {
  if supply.left == 0 { return "It seems to have run out." }
  if supply.pace.days_from(supply.left) == 0 { return "There's less than a day's worth left." }
  "What's left lasts until {end_with(line, 0)}."
}

fn outcome(line: Line) -> Text {
  packs = line.packs()
  if line.chosen == 0 { return "You've left it out." }
  if packs == 0 { return "" }

  reach = "to {end_with(line, packs)}"
  if line.chosen is not none {
    return "You chose {packs_text(packs)}, which gets you {reach}."
  }

  if packs == line.needed { return "Buying {packs_text(packs)} gets you {reach}." }

  var reasons = List<Text>()
  if line.spare > 0 {
    reasons.push("{added(line.spare, line.needed)} for your {spare_days_text(line)}")
  }

  if line.early > 0 {
    reasons.push("{added(line.early, line.needed + line.spare)} early")
  }

  shelf_life = line.item.shelf_life else panic("what's brought forward has a shelf life")
  benefit = "{reasons.join(" and ")} gets you {reach}. It should keep until {date(line.period.today + shelf_life, line.period.today)}."
  if line.needed == 0 { return "Buying {benefit}" }
  "You need {packs_text(line.needed)}, and buying {benefit}"
}

fn added(packs: Int, on_top_of: Int) -> Text {
  if on_top_of == 0 { packs_text(packs) } else { "{packs} more" }
}

fn spare_days_text(line: Line) -> Text {
  line.period.spare_days.with_noun("spare day", "spare days")
}

fn doubt(line: Line, why: Doubt) -> Text {
  product = line.item.product
  first_bought = date(products.without_gifts(product.basis)[0].day, line.period.today)
  last_ordered = date(product.latest().day, line.period.today)
  is_recorded_since = not product.recorded_since.is_empty()
  nor_since = "and what you've recorded since doesn't set a pace."
  cause = match why {
    :bought_once if not is_recorded_since =>
      "Bought only once, on {first_bought}, so there's no pace to go by."
    :bought_once | :pasted_once => "Its order of {first_bought} is too little to go by, {nor_since}"
    :never_pasted => "It's only in orders that you recorded, and those don't set a pace."
    :impossible_amounts => "Its sizes or quantities can't all be right. Check them in your orders."
    :too_soon if is_recorded_since => "Its orders up to {date(product.latest_in_basis().day, line.period.today)} span less than a week at home, {nor_since}"
    :too_soon => "Its orders span less than a week at home, so there's no pace to go by."
    :lapsed => "Not ordered since {last_ordered}, so you seem to have stopped using it."
  }

  if line.packs() == 0 { cause } else { "{cause} You added {packs_text(line.packs())} yourself." }
}

pub fn packs_text(packs: Int) -> Text { packs.with_noun("pack", "packs") }

fn end_with(line: Line, packs: Size) -> Text {
  date(line.runs_out(packs) else panic("the line has a forecast"), line.period.today)
}
