// Turns the times in an export into instants, by the time zones that it names.
import time { Date, TimeOfDay }
import tzdata
import zone { LocalTime, Offset, Zone }
import ./ical { Component, Property }
import ./recurrence
import ./stamp { Stamp }

// As in RFC 5545, a time that the clocks show twice is the first one, and a time that they skip is
// read with the offset from before the jump.
pub fn moment_in(place: Zone, date: Date, clock: TimeOfDay) -> Moment {
  match place.to_moment(LocalTime { date, time: clock }) {
    :unique(moment) | :ambiguous(moment, _) | :skipped(_, moment) => moment
  }
}

pub fn read_stamp(property: Property, value: Str) -> Stamp {
  stamp.parse(value) else fail property.unreadable("isn't a valid date or time")
}

pub type Zones { home: Zone, utc: Zone, by_id: Map<Text, Zone> }

// A name with a slash is IANA's, whose rules may be newer than the export's. Any other, even "EST",
// means what the export says that it does.
fn find_zone(components: [Component], id: Str) -> Zone? {
  if id.contains("/") { return tzdata.load(id) else defined_zone(components, id) }
  defined_zone(components, id) else tzdata.load(id)
}

// `home` is for all-day events and times with no zone.
pub fn Zones.new(components: [Component], take home: Zone) -> Zones {
  var by_id = Map<Text, Zone>()
  for component in components {
    if component.name != "VEVENT" { continue }
    for property in component.properties {
      id = property.parameter("TZID") else continue
      if by_id.has(id) { continue }
      by_id[id] =
        find_zone(components, id) else fail property.unreadable("is in the unknown time zone {id}")
    }
  }

  Zones { home, utc: Zone.new_utc(), by_id }
}

// The zone of a stamp in one of the events that this was made from.
pub fn Zones.of(self, property: Property, written: Stamp) -> read Zone {
  if written.form == :utc { return @utc }
  if written.form == :date_only { return @home }
  id = property.parameter("TZID") else return @home
  @by_id.get(id) else panic("every event's zones were loaded")
}

pub fn Zones.moment(self, property: Property, written: Stamp) -> Moment {
  moment_in(@of(property, written), written.date, written.time)
}

// A VTIMEZONE's clock changes are listed for these years. They mustn't depend on today's date, or
// a distant meeting would seem to move by an hour when the list reached it.
const first_change = Date { year: 1970, month: 1, day: 1 }
const last_change = Date { year: 2200, month: 12, day: 31 }

fn defined_zone(components: [Component], id: Str) -> Zone? {
  position = try components.find_where(
    component => component.name == "VTIMEZONE"
      and component.get("TZID") is some(property)
      and property.text() == id
  )

  // Each is an instant, and the offsets before and after it.
  var changes = List<(Moment, Offset, Offset)>()
  for observance in components {
    if observance.parent != position { continue }
    before = read_offset(observance.required("TZOFFSETFROM"))
    after = read_offset(observance.required("TZOFFSETTO"))
    for onset in onsets(observance, before) { changes.push((onset, before, after)) }
  }

  earliest = try changes.min_by(change => change.0)
  Zone.from_changes(earliest.1, changes.map(change => (change.0, change.2)))
}

fn read_offset(property: Property) -> Offset {
  seconds = stamp.parse_offset(property.value) else fail property.unreadable("isn't an offset")
  Offset { seconds, name: "" }
}

// The instants at which a STANDARD or DAYLIGHT part of a VTIMEZONE takes effect.
fn onsets(observance: Component, before: Offset) -> List<Moment> {
  ahead = Duration.from_seconds(before.seconds)
  start_property = observance.required("DTSTART")
  start = read_stamp(start_property, start_property.value)
  var moments: List<Moment> = [start.date.at(start.time) - ahead]
  for property in observance.all("RDATE") {
    for value in property.value.split(',') {
      extra = read_stamp(property, value)
      moments.push(extra.date.at(extra.time) - ahead)
    }
  }

  for property in observance.all("RRULE") {
    rule = recurrence.parse(property, start)
    for date in rule.repeats(first_change, last_change) {
      onset = date.at(start.time) - ahead
      if not rule.has_ended(date, start.time, onset) { moments.push(onset) }
    }
  }

  moments
}
