// Lists when each of an export's events takes place, with series spelled out and exceptions
// applied.
import time { Date }
import zone { Zone }
import ./ical { Component, Property, Unreadable }
import ./invite { Key }
import ./recurrence
import ./span { Span }
import ./stamp { Length, Stamp }
import ./zones { Zones, moment_in, read_stamp }

// `event` is a position among the export's components. So is `series`, for an occurrence that was
// changed by itself, and may leave out what it shares with the rest.
pub data Occurrence {
  key: Key,
  span: Span,
  is_all_day: Bool,
  sequence: Int,
  event: Size,
  series: Size? = none,
}

// An occurrence that's shown as canceled. It needn't have an end.
pub data Cancellation { key: Key, start: Moment, event: Size, series: Size? }

// `struck_out` has the occurrences that were deleted one by one.
// `outlying` has series' occurrences from outside the window, including all that overlap a timed
// event that reaches out of it. `put_back` has the regular times of those that had been moved.
// `excepted` has what the rules give, in the window, for those with an EXDATE or an exception.
pub data Expansion {
  occurrences: List<Occurrence> = [],
  struck_out: Set<Key> = Set(),
  outlying: List<Occurrence> = [],
  canceled: List<Cancellation> = [],
  put_back: List<Occurrence> = [],
  excepted: List<Occurrence> = [],
}

// When an event first starts, and how long it lasts.
data Timing { start: Stamp, place: read Zone, length: Length }

fn Timing.is_all_day(self) -> Bool { @start.form == :date_only }

fn Timing.first_moment(self) -> Moment { moment_in(@place, @start.date, @start.time) }

// Returns none if the event takes no time, as a reminder doesn't.
fn Timing.span_from(self, start: Moment) -> Span? {
  if @length.days == 0 { return Span.of(start, start + @length.exact) }
  local = @place.to_local(start)
  end = if local.date.plus_days(@length.days) is some(date) {
    moment_in(@place, date, local.time)
  } else {
    start + 24h * @length.days  // No zone has rules for after the year 9999.
  }

  Span.of(start, end + @length.exact)
}

fn read_timing(event: Component, places: Zones) -> Timing {
  start_property = event.required("DTSTART")
  start = read_stamp(start_property, start_property.value)
  is_all_day = start.form == :date_only
  var length = Length {}
  if event.get("DTEND") is some(property) {
    end = read_stamp(property, property.value)
    ends = places.moment(property, end)
    exact = ends - places.moment(start_property, start)
    if exact < 0s { fail property.unreadable("is before the event's start") }
    length = if not is_all_day {
      Length { exact }
    } else if end.form == :date_only {
      Length { days: time.days_between(start.date, end.date) }
    } else {
      local = places.of(start_property, start).to_local(ends)
      Length {
        days: time.days_between(start.date, local.date),
        exact: 1ms * local.time.ms_since_midnight(),
      }
    }
  } else if event.get("DURATION") is some(property) {
    length =
      stamp.parse_length(property.value) else fail property.unreadable("isn't a length of time")
  }

  if is_all_day and length.days < 1 and length.exact <= 24h { length = Length { days: 1 } }
  Timing { start, place: places.of(start_property, start), length }
}

// The start that an EXDATE, RDATE or RECURRENCE-ID names. What it leaves out comes from the series.
fn Timing.named_start(self, property: Property, value: Str, places: Zones) -> Moment {
  named = read_stamp(property, value)

  // A day can be named by the instant that it begins, which has another date in other zones.
  if @is_all_day() {
    instant = places.moment(property, named)
    if instant == moment_in(@place, @place.to_local(instant).date, @start.time) { return instant }
  }

  if named.form == :date_only or @is_all_day() {
    moment_in(@place, named.date, @start.time)
  } else if named.form == :local and property.parameter("TZID") is none {
    moment_in(@place, named.date, named.time)
  } else {
    places.moment(property, named)
  }
}

// An RDATE is a start, or a period such as START/END or START/PT1H.
fn Timing.extra_span(self, property: Property, value: Str, places: Zones) -> Span? {
  (first, rest) = value.cut('/')
  start = @named_start(property, first, places)
  second = rest else return @span_from(start)
  if stamp.parse_length(second) is some(length) {
    return Timing { ..self, length }.span_from(start)
  }

  Span.of(start, @named_start(property, second, places))
}

// The spans of a series that overlap the window, before any are struck out.
fn series_spans(event: Component, timing: Timing, places: Zones, window: Span) -> List<Span> {
  if event.get("EXRULE") is some(property) { fail property.unreadable("isn't supported") }

  // The extra days cover any offset from UTC.
  from = time.date(window.start - timing.length.exact - 24h * (timing.length.days + 2))
  to = time.date(window.end + 48h)
  var spans = List<Span>()
  if timing.span_from(timing.first_moment()) is some(first) { spans.push(first) }
  for property in event.all("RRULE") {
    rule = recurrence.parse(property, timing.start)
    for date in rule.repeats(from, to) {
      start = moment_in(timing.place, date, timing.start.time)
      if rule.has_ended(date, timing.start.time, start) { break }
      if timing.span_from(start) is some(repeat) { spans.push(repeat) }
    }
  }

  for property in event.all("RDATE") {
    for value in property.value.split(',') {
      if timing.extra_span(property, value, places) is some(extra) { spans.push(extra) }
    }
  }

  spans.filter(one => one.overlaps(window))
}

// An event with no UID is named by its contents, so moving it looks like recreating it.
fn uid_of(event: Component) -> Text {
  if event.get("UID") is some(uid) and not uid.value.is_blank() { return uid.value.trim() }
  "{event.get("SUMMARY")?.value else ""} at {event.required("DTSTART").value}"
}

fn sequence_of(event: Component) -> Int {
  property = event.get("SEQUENCE") else return 0
  property.value.trim().to_int() else fail property.unreadable("isn't a number")
}

fn is_series(event: Component) -> Bool {
  event.get("RECURRENCE-ID") is none and (event.get("RRULE") else event.get("RDATE")) is not none
}

fn is_canceled(event: Component) -> Bool { event.has_value("STATUS", "CANCELLED") }

// One VEVENT. Of several with the same key, those with the highest sequence are current.
data Version { key: Key, sequence: Int, event: Size, series: Size? }

// An exception with no end is as long as its series, unless just one of them is all day.
fn Version.timing(self, components: [Component], places: Zones) -> Timing {
  event = components[@event]
  own = read_timing(event, places)
  if (event.get("DTEND") else event.get("DURATION")) is not none { return own }
  usual = read_timing(components[@series else return own], places)
  if usual.is_all_day() == own.is_all_day() { Timing { ..own, length: usual.length } } else { own }
}

// Whether this is an exception with no status of its own, in a series that's canceled.
fn Version.is_canceled_with_series(self, components: [Component]) -> Bool {
  components[@event].get("STATUS") is none
    and @series is some(series)
    and is_canceled(components[series])
}

fn current_versions(components: [Component], places: Zones) -> List<Version> {
  var series_by_uid = Map<Text, Size>()
  for position, event in components {
    if event.name != "VEVENT" or not is_series(event) { continue }
    edit latest = series_by_uid.get_or_insert(uid_of(event), position)
    if sequence_of(event) >= sequence_of(components[latest]) { latest = position }
  }

  var versions = List<Version>(), highest = Map<Key, Int>()
  for position, event in components {
    if event.name != "VEVENT" { continue }
    var version = Version {
      key: Key { uid: uid_of(event) },
      sequence: sequence_of(event),
      event: position,
      series: none,
    }

    if event.get("RECURRENCE-ID") is some(id) {
      if id.parameter("RANGE") is not none {
        fail id.unreadable("has a RANGE, which isn't supported")
      }

      version.series = series_by_uid.get(version.key.uid)
      timing = read_timing(components[version.series else position], places)
      version.key.occurrence = timing.named_start(id, id.value, places)
    }

    edit sequence = highest.get_or_insert(version.key, version.sequence)
    sequence = max(sequence, version.sequence)
    versions.push(version)
  }

  versions.filter(version => highest.get(version.key) == version.sequence)
}

// Spelling out a series for one long stretch is quicker than for many short ones.
const shortest_gap = 180 * 24h

// Stretches that cover the spans that begin before the window and last into it, or end after it. An
// event may last for centuries, so no more of one is covered than the window's length.
fn stretches_beyond(window: Span, spans: [Span]) -> List<Span> {
  var stretches = List<Span>()
  beyond = spans.filter(one => one.end > window.start and not window.contains(one))
  for one in beyond.sorted_by(one => one.start) {
    end = min(one.end, one.start + window.length())
    if edit stretches.last() is some(last) and one.start < last.end + shortest_gap {
      last = Span { start: last.start, end: max(last.end, end) }
    } else {
      stretches.push(Span { start: one.start, end })
    }
  }

  stretches
}

// An export's events, as a series is spelled out from them. `listed` has the key of each event, so
// an occurrence is there if it has an exception.
data Source { components: [Component], places: read Zones, listed: Set<Key> }

// All that a series' rule gives in a stretch.
fn Source.spell_out(self, series: Version, stretch: Span) -> List<Occurrence> {
  event = @components[series.event]
  timing = read_timing(event, @places)
  series_spans(event, timing, @places, stretch).map(repeat => Occurrence {
    key: Key { ..series.key, occurrence: repeat.start },
    span: repeat,
    is_all_day: timing.is_all_day(),
    sequence: series.sequence,
    event: series.event,
  })
}

// The occurrences that a series' EXDATEs delete.
fn Source.exclusions(self, series: Version) -> List<Key> {
  event = @components[series.event]
  timing = read_timing(event, @places)
  event.all("EXDATE").flat_map(property => property.value.split(',')
    .map(value => Key { ..series.key, occurrence: timing.named_start(property, value, @places) }))
}

// Whether an occurrence is listed by itself or struck out.
fn Expansion.is_excepted(self, key: Key, source: Source) -> Bool {
  source.listed.has(key) or @struck_out.has(key)
}

// A series' occurrences in a stretch, other than those that are excepted.
fn Expansion.repeats(self, source: Source, series: Version, stretch: Span) -> List<Occurrence> {
  source.spell_out(series, stretch).filter(repeat => not @is_excepted(repeat.key, source))
}

// Notes what a canceled event would have been. An exception with no start has its regular one.
fn Expansion.add_canceled(edit self, source: Source, version: Version, window: Span) {
  Version { key, event: position, series, .. } = version
  event = source.components[position]
  if is_canceled(event) and key.occurrence is not none { _ = @struck_out.add(key) }
  if not is_series(event) {
    start = if event.get("DTSTART") is none and key.occurrence is some(regular) {
      regular
    } else {
      read_timing(event, source.places).first_moment()
    }

    return @canceled.push(Cancellation { key, start, event: position, series })
  }

  @struck_out.extend(source.exclusions(version))
  @canceled += @repeats(source, version, window)
    .map(one => Cancellation { key: one.key, start: one.span.start, event: position, series: none })
}

// Adds a single event or an exception. An exception that takes no time deletes its occurrence.
fn Expansion.add_single(edit self, source: Source, version: Version) {
  timing = version.timing(source.components, source.places)
  only = timing.span_from(timing.first_moment()) else {
    if version.series is not none { _ = @struck_out.add(version.key) }
    return
  }

  @occurrences.push(Occurrence {
    key: version.key,
    span: only,
    is_all_day: timing.is_all_day(),
    sequence: version.sequence,
    event: version.event,
    series: version.series,
  })
}

fn Expansion.add_series(edit self, source: Source, series: Version, window: Span) {
  @struck_out.extend(source.exclusions(series))
  for repeat in source.spell_out(series, window) {
    if @is_excepted(repeat.key, source) {
      @excepted.push(repeat)
    } else {
      @occurrences.push(repeat)
    }
  }
}

// Adds what the series have outside the window, around the events that reach out of it.
fn Expansion.add_outlying(
  edit self,
  source: Source,
  all_series: [Version],
  window: Span,
  begun: [Span],
) {
  timed = @occurrences.filter_map(one => if one.is_all_day { none } else { one.span })
  for stretch in stretches_beyond(window, timed + begun) {
    for series in all_series {
      for repeat in @repeats(source, series, stretch) {
        if repeat.span.overlaps(window) { continue }
        if begun.any(one => one.start == repeat.span.start) {
          @occurrences.push(repeat)
        } else {
          @outlying.push(repeat)
        }
      }
    }
  }
}

// Adds the `moved` occurrences that no longer have an exception, at their regular times.
fn Expansion.add_put_back(edit self, source: Source, all_series: [Version], moved: [Key]) {
  for key in moved {
    regular = key.occurrence else continue
    if source.listed.has(key) { continue }
    series = all_series.first_where(one => one.key.uid == key.uid) else continue
    at_its_time = @repeats(source, series, Span { start: regular, end: regular + 1s })
    @put_back += at_its_time.filter(repeat => repeat.key == key)
  }
}

// A series is only spelled out within `window`. Single events and exceptions are listed wherever
// they fall, so that one that's moved far away isn't taken as deleted. `begun` has the times of
// events that were under way at the window's start. Those are listed too, in case they've been cut
// short since. `moved` has occurrences that an exception had moved, maybe from outside the window.
pub fn expand(
  components: [Component],
  home: Zone,
  window: Span,
  begun: [Span] = [],
  moved: [Key] = [],
) -> Expansion {
  places = Zones(components, home)
  versions = current_versions(components, places)
  source = Source { components, places, listed: Set.of(versions.map(version => version.key)) }
  var expansion = Expansion {}, all_series = List<Version>()
  for version in versions {
    event = components[version.event]
    if is_canceled(event) or version.is_canceled_with_series(components) {
      // It takes no time, so it's no reason to refuse the export if its start can't be read.
      expansion.add_canceled(source, version, window) catch Unreadable(_) {}
    } else if is_series(event) {
      expansion.add_series(source, version, window)
      all_series.push(version)
    } else {
      expansion.add_single(source, version)
    }
  }

  expansion.add_outlying(source, all_series, window, begun)
  expansion.add_put_back(source, all_series, moved)
  expansion
}
