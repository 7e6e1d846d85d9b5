// Days, and the weeks in which nobody is at home. Nothing is used up during those weeks.
import json { Json }
import time

// A date, counted in days from January 1, 1970.
pub type Day = time.DayNumber

// This is December 31, 9999. There's no later date.
const last_date = 2_932_896

pub data Calendar { away_mondays: List<Day> = [] }
Calendar is Json

pub fn date_of(day: Day) -> time.Date { time.Date.from_day_number(day) }

// Day 4 was Monday, January 5, 1970.
pub spec fn is_monday(day: Int) -> Bool { (day - 4).floor_mod(7) == 0 }

// Day 0 was a Thursday.
pub fn monday_of(day: Day) -> Day {
  claim is_monday(result) and result <= day <= result + 6

  day - (day + 3).floor_mod(7)
}

// This is true of a new calendar, and `set_away` keeps it so. It isn't a claim on the type, since
// then one odd day in what's saved would make the whole household unreadable.
pub spec fn Calendar.has_whole_weeks(self) -> Bool { @away_mondays.all(day => is_monday(day)) }

pub fn Calendar.is_home(self, day: Day) -> Bool {
  claim result == every monday in @away_mondays { day < monday or day > monday + 6 }

  not @away_mondays.any(monday => monday <= day and day - monday < 7)
}

// Marks the week that `day` is in, from Monday to Sunday.
pub fn Calendar.set_away(edit self, day: Day, is_away: Bool) {
  claim if (old self).has_whole_weeks() { @has_whole_weeks() }

  // All seven days of that week change, and no others do.
  claim if (old self).has_whole_weeks() {
    every other: Day {
      is_that_week = monday_of(day) <= other <= monday_of(day) + 6
      @is_home(other) == if is_that_week { not is_away } else { (old self).is_home(other) }
    }
  }

  monday = monday_of(day)
  @away_mondays.retain(other => other != monday)
  if is_away { @away_mondays.push(monday) }
}

// Counts the days at home, including `from` but not `to`.
pub fn Calendar.home_days(self, from: Day, to: Day) -> Size {
  claim result == range_list(from, to).count(day => @is_home(day))

  var days = 0
  for day in from..to {
    if @is_home(day) { days += 1 }
  }

  days
}

// Returns the first day at home that isn't covered by a supply that lasts for `days` days at home.
// A slip such as "1 g" for "1 kg" can make a supply outlast all dates, and it then gets the last.
pub fn Calendar.first_day_without(self, from: Day, days: Size) -> Day {
  claim result >= from and range_list(from, result).count(day => @is_home(day)) <= days
  claim result == last_date
    or (@is_home(result) and range_list(from, result).count(day => @is_home(day)) == days)

  home_for_good = (@away_mondays.max() else from) + 7
  var day = from, remaining: Int = days
  while day < home_for_good and (remaining > 0 or not @is_home(day)) {
    invariant day >= from and remaining >= 0
    invariant range_list(from, day).count(passed => @is_home(passed)) + remaining == days

    if @is_home(day) { remaining -= 1 }
    day += 1
  }

  // Any days that remain come after the last week away.
  spec end = min(day + remaining, last_date)
  proof range_list_join(from, min(day, end), max(day, end))
  min(day + remaining, last_date)
}
