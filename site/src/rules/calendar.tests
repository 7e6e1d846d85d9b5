// Day 4 was Monday, January 5, 1970.
expect date_of(4).weekday() == 1
expect [3, 4, 10, 11].map(monday_of) == [-3, 4, 4, 11]

test "a week away runs from Monday to Sunday" {
  var calendar = Calendar {}
  calendar.set_away(6, true)
  expect [3, 4, 10, 11].map(day => calendar.is_home(day)) == [true, false, false, true]
  expect calendar.home_days(0, 14) == 7
  expect calendar.home_days(14, 0) == 0
}

test "a week that was marked twice is cleared at once" {
  var calendar = Calendar {}
  calendar.set_away(5, true)
  calendar.set_away(6, true)
  calendar.set_away(7, false)
  expect calendar == Calendar {}
}

test "a supply runs out on a day at home, after all of its days" (
  away: List<u8>,
  from: u8,
  days: u8,
) {
  var calendar = Calendar {}
  for day in away { calendar.set_away(day, true) }

  end = calendar.first_day_without(from, days)
  expect calendar.is_home(end)
  expect calendar.home_days(from, end) == days
}

type DayInFourWeeks = Int where 0 <= it < 28

test "a day is away just if its week was last marked so" (marks: List<(DayInFourWeeks, Bool)>) {
  // These are the four weeks from Monday, January 5, 1970.
  var calendar = Calendar {}, is_away = [false; 4]
  for (day, mark) in marks {
    calendar.set_away(4 + day, mark)
    is_away[day / 7] = mark
  }

  for day in 0..28 { expect calendar.is_home(4 + day) == not is_away[day / 7] }

  expect calendar.home_days(3, 33) == 30 - 7 * is_away.count(mark => mark)
}

expect "{date_of(Calendar {}.first_day_without(0, 9_000_000))}" == "9999-12-31"
