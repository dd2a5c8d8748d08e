// Which days are business days, and counting in them.
//
// Days are numbers from 1970-01-01 here, so that a count can run past the year 9999 and still be
// compared with a deadline.

pub module

import time { Date }

pub type Weekday = monday | tuesday | wednesday | thursday | friday | saturday | sunday

pub type Weekend = List<Weekday>
  where Weekday.all.any(day => not it.has(day)), "must leave at least one business day"

pub type Calendar { weekend: Weekend, holidays: Set<Int> }

pub fn Calendar.new(take weekend: Weekend, holidays: [Date]) -> Calendar {
  Calendar { weekend, holidays: Set.of(holidays.map(holiday => Int(holiday.day_number()))) }
}

internal fn Calendar.is_open(self, day: Int) -> Bool {
  weekday = (day.floor_mod(7) + Int(Weekday.thursday)) % 7
  not @weekend.any(closed => Int(closed) == weekday) and not @holidays.has(day)
}

// How many business days come after `from`, up to and including `to`.
internal spec fn Calendar.open_days(self, from: Int, to: Int) -> Int {
  claim result >= 0
  decreases max(to - from, 0)

  if to <= from { return 0 }
  @open_days(from, to - 1)
    + if Int.min_value() <= to <= Int.max_value() and @is_open(to) { 1 } else { 0 }
}

// Whether `to` is the first business day on or after `from`.
internal spec fn Calendar.rolls_to(self, from: time.DayNumber, to: time.DayNumber) -> Bool {
  from <= to and @is_open(to) and every skipped in from..to { not @is_open(skipped) }
}

// The first business day on or after `day`.
internal fn Calendar.roll_forward(self, day: Int) -> Int {
  claim result >= day and @is_open(result)
  claim every skipped in day..result { not @is_open(skipped) }

  var found = day
  while not @is_open(found) { found += 1 }

  found
}

// The `count`th business day after `day`, or `day` itself for a count of 0.
internal fn Calendar.count_forward(self, day: Int, count: Size) -> Int {
  claim result >= day and @open_days(day, result) == count
  claim if count == 0 { result == day } else { @is_open(result) }

  var found = day, counted = 0
  while counted < count {
    found += 1
    if @is_open(found) { counted += 1 }
  }

  found
}

// The `count`th business day before `day`, or `day` itself for a count of 0.
internal fn Calendar.count_back(self, day: Int, count: Size) -> Int {
  claim result <= day and @open_days(result - 1, day - 1) == count
  claim if count == 0 { result == day } else { @is_open(result) }

  var found = day, counted = 0
  while counted < count {
    found -= 1
    if @is_open(found) { counted += 1 }
  }

  found
}

internal proof fn counting_keeps_order(calendar: Calendar, earlier: Int, later: Int, count: Size) {
  require earlier <= later

  claim calendar.count_forward(earlier, count) <= calendar.count_forward(later, count)

  first = calendar.count_forward(earlier, count)
  second = calendar.count_forward(later, count)
  if second < first { open_days_add_up(calendar, earlier, second, first) }
}

internal proof fn counting_back_keeps_order(
  calendar: Calendar,
  earlier: Int,
  later: Int,
  count: Size,
) {
  require earlier <= later
  require calendar.count_back(earlier, count) returns _
    and calendar.count_back(later, count) returns _

  claim calendar.count_back(earlier, count) <= calendar.count_back(later, count)

  first = calendar.count_back(earlier, count)
  second = calendar.count_back(later, count)
  if second < first { open_days_add_up(calendar, second - 1, second, later - 1) }
}

proof fn open_days_add_up(calendar: Calendar, from: Int, middle: Int, to: Int) {
  require from <= middle <= to

  claim calendar.open_days(from, to)
    == calendar.open_days(from, middle) + calendar.open_days(middle, to)
  decreases to - middle

  if middle < to { open_days_add_up(calendar, from, middle, to - 1) }
}
