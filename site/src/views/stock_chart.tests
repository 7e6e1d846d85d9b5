import test_tabs { css }
import ../visits { open_with }

test "the line is level through a week away, and stops falling at nothing" {
  corners = decline(
    Level { day: 0, amount: 100 },
    30,
    Pace { amount: 10, days: 1 },
    Calendar { away_mondays: [4] },
  )
  expect corners.map(it => (it.day, it.amount))
    == [(0, 100), (4, 60), (11, 60), (17, 0), (18, 0), (30, 0)]
}

test "the chart and its caption follow the orders" with test_tabs {
  tab = open_with()

  // That makes the chart 100 days wide. Its top is 750 g.
  tab.type("Next delivery date", "26")
  tab.click("Correct Coffee")
  expect tab.attribute(css("polygon.past"), "points")
    == "0,100 0,0 30,100 30,100 30,33.3 50,100 50,100 50,33.3 60,66.7 60,100"
  expect tab.attribute(css("polygon.future"), "points")
    == "60,100 60,0 90,100 91,100 100,100 100,100"
  expect tab.texts(css("figcaption"))
    == ["From Dec 31 to Feb 19 you got through 1.25 kg in 50 days at home, or about 175 g a week."]
  expect tab.texts(css(".recent li"))
    == ["Dec 31: 3 × 250 g", "Jan 30: 1 × 0.5 kg", "Feb 19: 2 × 250 g"]
}
