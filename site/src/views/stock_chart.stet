// Draws how much of a product has been at home since its recent orders, and how the basket extends
// that.
import ../rules/calendar { Calendar, Day }
import ../rules/forecast { Forecast, Level }
import ../rules/lines { Line }
import ../rules/supply { Pace }
import ./wording

// The chart goes on for this long after the next delivery.
const days_after = 14

// Returns the corners of the line from a level to a later day. It bends where a week away begins or
// ends, and where the supply runs out.
fn decline(from: Level, to: Day, pace: Pace, calendar: Calendar) -> List<Level> {
  last_day = calendar.first_day_without(from.day, pace.days_from(from.amount))
  var days: List<Int> = [from.day, last_day, last_day + 1, to]
  for monday in calendar.away_mondays { days += [monday, monday + 7] }

  days
    .filter(day => from.day <= day <= to)
    .sorted()
    .map(day => Level { day, amount: from.left_on(day, pace, calendar) })
}

fn past_levels(found: Forecast, today: Day, calendar: Calendar) -> List<Level> {
  var corners = List<Level>()
  for i, level in found.levels {
    corners += decline(level, found.levels.get(i + 1)?.day else today, found.supply.pace, calendar)
  }

  corners
}

// Maps days and amounts to a box of 100 by 100.
data Axes { first: Day, last: Day, top: Int }

fn Axes.x(self, day: Day) -> F64 {
  (F64(day - @first) * 100.0 / F64(@last - @first)).round_to(1)
}

fn Axes.y(self, amount: Int) -> F64 { (100.0 - F64(amount) * 100.0 / F64(@top)).round_to(1) }

fn Axes.area(self, levels: [Level]) -> Text {
  edge = levels.map(level => "{@x(level.day)},{@y(level.amount)}").join(" ")
  "{@x(levels[0].day)},100 {edge} {@x(levels[levels.size - 1].day)},100"
}

pub view StockChart(line: Line) {
  :known(found) = line.item.outlook else return
  (period, product, pace) = (line.period, line.item.product, found.supply.pace)
  past = past_levels(found, period.today, period.calendar)
  restocked = Level {
    day: period.today,
    amount: found.supply.left + line.packs() * line.pack.amount,
  }

  future = decline(restocked, period.until + days_after, pace, period.calendar)
  top = (past + future).map(level => level.amount).max() else return
  axes = Axes { first: past[0].day, last: period.until + days_after, top }

  <figure>
    <div class="chart">
      <svg
        viewBox="0 0 100 100"
        preserveAspectRatio="none"
        role="img"
        aria-label="The amount at home over time"
      >
        <polygon class="past" points={axes.area(past)}/>
        <polygon class="future" points={axes.area(future)}/>
      </svg>
      <span class="top">{wording.amount(top, product)}</span>
      <span class="start">{wording.date(axes.first, period.today)}</span>
      <span class="today" style.left="{axes.x(period.today)}%">"Today"</span>
      <span class="delivery" style.right="{100.0 - axes.x(period.until)}%">"Next delivery"</span>
    </div>
    <figcaption>
      "From {wording.date(axes.first, period.today)} to {wording.date(product.latest_in_basis().day, period.today)} "
      "you got through {wording.amount(pace.amount, product)} in {pace.days} days at home, "
      "or about {wording.pace(pace, product)}."
    </figcaption>
  </figure>
}
