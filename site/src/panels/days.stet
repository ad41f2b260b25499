// Counts of days, as the cards and the badges give them.
import ../rules/calendar { Hour, hours_per_day }

// Part of a day counts as a whole one, and an hour that has passed is 0 days away.
pub fn until(hour: Hour, now: Hour) -> Int { max(hour - now, 0).ceil_div(hours_per_day) }

pub fn in_words(count: Int) -> Text { count.with_noun("day", "days") }

pub fn more_in_words(count: Int) -> Text { count.with_noun("more day", "more days") }

expect [9, 10, 11, 34, 35].map(hour => until(hour, 10)) == [0, 0, 1, 1, 2]
expect [0, 1, 2].map(in_words) == ["0 days", "1 day", "2 days"]
expect [1, 2].map(more_in_words) == ["1 more day", "2 more days"]
