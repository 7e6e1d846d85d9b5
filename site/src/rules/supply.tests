// A pack of 1,000 lasts 30 days, which is no whole number a day.
fn monthly(left: Amount) -> Supply { Supply { pace: Pace { amount: 1_000, days: 30 }, left } }

expect [0, 1, 30, 31, 60].map(days => monthly(0).packs_to_last(1_000, days)) == [0, 1, 1, 2, 2]
expect [15, 16].map(days => monthly(500).packs_to_last(1_000, days)) == [0, 1]

expect [0, 29, 30, 59, 60].map(days => monthly(0).packs_used_up(1_000, days)) == [0, 0, 1, 1, 2]
expect [44, 45].map(days => monthly(500).packs_used_up(1_000, days)) == [0, 1]
