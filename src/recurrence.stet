// The dates that a repeating event falls on, by its RRULE (RFC 5545, section 3.3.10).
import time { Date, TimeOfDay }
import ./ical { Property }
import ./stamp { Stamp }

type Frequency = daily | weekly | monthly | yearly

// `nth` picks one such weekday in the month or the year, counting from the end if it's negative.
data ByDay { weekday: Int, nth: Int? }

pub type Rule {
  start: Date,
  frequency: Frequency = :daily,
  interval: Int = 1,
  count: Int? = none,
  until: Stamp? = none,
  week_start: Int = 1,
  months: List<Int> = [],
  month_days: List<Int> = [],
  year_days: List<Int> = [],
  weekdays: List<ByDay> = [],
  positions: List<Int> = [],
}

const weekday_names: [Str; 7] = ["MO", "TU", "WE", "TH", "FR", "SA", "SU"]

fn parse_weekday(name: Str) -> Int? { (try weekday_names.find(name)) + 1 }

fn parse_positive(text: Str) -> Int? {
  number = try i32.of(try text.to_int())
  if number > 0 { Int(number) } else { none }
}

fn parse_ordinal(text: Str, lowest: Int, highest: Int) -> Int? {
  number = try text.to_int()
  if number != 0 and lowest <= number <= highest { number } else { none }
}

fn parse_ordinals(text: Str, lowest: Int, highest: Int) -> List<Int>? {
  var numbers = List<Int>()
  for item in text.split(',') { numbers.push(try parse_ordinal(item, lowest, highest)) }
  numbers
}

fn parse_weekdays(text: Str) -> List<ByDay>? {
  var days = List<ByDay>()
  for item in text.split(',') {
    name = item.last_bytes(2)
    prefix = item.trim_suffix(name).trim()
    nth: Int? = if prefix.is_empty() { none } else { try parse_ordinal(prefix, -53, 53) }
    days.push(ByDay { weekday: try parse_weekday(name), nth })
  }

  days
}

// Returns the rule with one more part, or none if that's malformed or unsupported.
fn Rule.with_part(take self, name: Str, value: Str, start: Stamp) -> Rule? {
  match name {
    "FREQ" => @frequency = try Frequency.from_name(value.lower_ascii())
    "INTERVAL" => @interval = try parse_positive(value)
    "COUNT" => @count = try parse_positive(value)
    "UNTIL" => @until = try stamp.parse(value)
    "WKST" => @week_start = try parse_weekday(value)
    "BYMONTH" => @months = try parse_ordinals(value, 1, 12)
    "BYMONTHDAY" => @month_days = try parse_ordinals(value, -31, 31)
    "BYYEARDAY" => @year_days = try parse_ordinals(value, -366, 366)
    "BYDAY" => @weekdays = try parse_weekdays(value)
    "BYSETPOS" => @positions = try parse_ordinals(value, -366, 366)
    // Some programs restate the start's time of day.
    "BYHOUR" => if value.to_int() != start.time.hour { return none }
    "BYMINUTE" => if value.to_int() != start.time.minute { return none }
    "BYSECOND" => if value.to_int() != start.time.second { return none }
    else => if not name.starts_with("X-") { return none }
  }

  self
}

pub fn parse(property: Property, start: Stamp) -> Rule {
  text = property.value.trim().upper_ascii()
  if not text.contains("FREQ=") { fail property.unreadable("has no FREQ") }

  var rule = Rule { start: start.date }
  for setting in text.split(';') {
    if setting.is_empty() { continue }
    (name, value) = setting.cut('=')
    rule = rule.with_part(name, value else "", start)
      else fail property.unreadable("has {setting}, which isn't supported")
  }

  rule.fill_in_from_start()
  rule
}

// A rule that names no days repeats on the same day as its start.
fn Rule.fill_in_from_start(edit self) {
  if @weekdays.size + @month_days.size + @year_days.size > 0 { return }
  if @frequency == :weekly { @weekdays = [ByDay { weekday: @start.weekday(), nth: none }] }
  if @frequency is :monthly | :yearly { @month_days = [@start.day] }
  if @frequency == :yearly and @months.is_empty() { @months = [@start.month] }
}

// Whether `ordinal`, which counts from the end if it's negative, names this one of `total` things.
fn names(ordinal: Int, position: Int, total: Int) -> Bool {
  ordinal == position or ordinal == position - total - 1
}

fn allows(ordinals: [Int], position: Int, total: Int) -> Bool {
  ordinals.is_empty() or ordinals.any(ordinal => names(ordinal, position, total))
}

fn days_in_year(year: Int) -> Int { 337 + time.days_in_month(year, 2) }

fn Rule.matches(self, date: Date) -> Bool {
  if not allows(@months, date.month, 12) { return false }
  in_month = (Int(date.day), time.days_in_month(date.year, date.month))
  in_year = (date.day_of_year(), days_in_year(date.year))
  if not allows(@month_days, in_month.0, in_month.1) { return false }
  if not allows(@year_days, in_year.0, in_year.1) { return false }

  (day, days) = if @frequency == :yearly and @months.is_empty() { in_year } else { in_month }
  nth = (day - 1) / 7 + 1
  @weekdays.is_empty()
    or @weekdays.any(
      by => by.weekday == date.weekday() and names(by.nth else nth, nth, nth + (days - day) / 7)
    )
}

// Returns the first day's number and the length of the day, week, month or year that's `steps`
// after the start's. Returns none after the year 9999.
fn Rule.period(self, steps: Int) -> (Int, Int)? {
  start = Int(@start.day_number())
  match @frequency {
    :daily => (start + steps, 1)
    :weekly => (start - (@start.weekday() - @week_start).floor_mod(7) + 7 * steps, 7)
    :monthly => {
      first = try @start.with_day(1).plus_months(steps)
      (Int(first.day_number()), time.days_in_month(first.year, first.month))
    }
    :yearly => {
      first = try Date.of(@start.year + steps, 1, 1)
      (Int(first.day_number()), days_in_year(first.year))
    }
  }
}

fn Rule.dates_in_period(self, first_day: Int, length: Int) -> List<Date> {
  var matching = List<Date>(), chosen = List<Date>()
  for day in first_day..first_day + length {
    date = Date.from_day_number(time.DayNumber.of(day) else continue)
    if @matches(date) { matching.push(date) }
  }

  for index, date in matching {
    if allows(@positions, index + 1, matching.size) { chosen.push(date) }
  }

  chosen
}

// Returns the dates from `from` to `to` on which the event repeats after its start. The start is
// the first of a COUNT, whether or not it fits the rule. The caller has to ask `has_ended` too,
// which depends on the time zone.
pub fn Rule.repeats(self, from: Date, to: Date) -> List<Date> {
  var dates = List<Date>(), counted = 1, steps = 0
  while @period(steps) is some((first_day, length)) and first_day <= to.day_number() {
    steps += @interval
    if @count is none and first_day + length <= from.day_number() { continue }
    for date in @dates_in_period(first_day, length) {
      if date <= @start { continue }
      if @count == counted { return dates }
      counted += 1
      if from <= date <= to { dates.push(date) }
    }
  }

  dates
}

// Whether a repeat at this local time, which is the instant `moment`, is after the rule's UNTIL.
pub fn Rule.has_ended(self, date: Date, clock: TimeOfDay, moment: Moment) -> Bool {
  until = @until else return false
  match until.form {
    :date_only => date > until.date
    :local => (date, clock) > (until.date, until.time)
    :utc => moment > until.date.at(until.time)
  }
}
