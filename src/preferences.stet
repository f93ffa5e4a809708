// What the assistant tells us about the office, and the options of the command that sets it.
import cli
import time { TimeOfDay }
import tzdata
import zone { Zone }
import ./export { Office, normal_address }
import ./refusal { Refusal }
import ./working_week { Weekday, WorkingWeek }

pub data Preferences {
  office: Office,
  zone_name: Text,
  week: WorkingWeek = WorkingWeek {},
  bump_limit: Size = 3,
}

pub fn Preferences.zone(self) -> Zone {
  tzdata.load(@zone_name) else fail Refusal {
    message: "{@zone_name} isn't a time zone. Give setup a --zone such as Europe/London",
  }
}

type Address = Text where it.contains("@"), "has to be an email address"

pub data Setup {
  executive: List<Address>,  // an address of the person whose calendar it is
  assistant: List<Address>,  // someone who books for them, and so isn't a guest
  zone: Text?,               // the office's time zone; at first, this machine's
  day_starts: TimeOfDay?,    // the start of working hours; at first, 09:00
  day_ends: TimeOfDay?,      // the end of working hours; at first, 17:00
  workday: List<Weekday>,    // a working day; at first, mon to fri
  bump_limit: Size?,         // never propose moving a meeting with this many bumps; at first, 3
}

pub Setup is cli.Cli {
  executive as "--executive EMAIL",
  assistant as "--assistant EMAIL",
  zone as "--zone NAME",
  day_starts as "--day-starts HH:MM",
  day_ends as "--day-ends HH:MM",
  workday as "--workday"
}

// The preferences before the first setup is applied to them.
pub fn Setup.defaults(self, machine_zone: Text?) -> Preferences {
  if @executive.is_empty() {
    fail Refusal { message: "the first setup needs --executive" }
  }

  zone_name = @zone else machine_zone else fail Refusal {
    message: "this machine's time zone has no name, so setup needs a --zone such as Europe/London",
  }

  Preferences { office: Office { executive: [], assistants: [] }, zone_name }
}

// Changes just what was given.
pub fn Preferences.apply(edit self, setup: Setup) {
  claim if succeeds { @bump_limit == (setup.bump_limit else old @bump_limit) }

  if not setup.executive.is_empty() {
    @office.executive = setup.executive.map(one => normal_address(one))
  }

  if not setup.assistant.is_empty() {
    @office.assistants = setup.assistant.map(one => normal_address(one))
  }

  if setup.zone is some(name) { @zone_name = name }
  _ = @zone()
  if setup.bump_limit is some(limit) { @bump_limit = limit }

  if setup.day_starts is some(starts) { @week.starts = starts }
  if setup.day_ends is some(ends) { @week.ends = ends }
  if not setup.workday.is_empty() {
    @week.days = Weekday.all.filter(day => setup.workday.has(day))
  }

  if @week.starts >= @week.ends {
    fail Refusal { message: "the working day has to start before it ends" }
  }
}

pub fn Preferences.describe(self) -> List<Text> {
  assistants = if @office.assistants.is_empty() { "none" } else { @office.assistants.join(", ") }
  [
    "Executive:  {@office.executive.join(", ")}",
    "Assistants: {assistants}",
    "Time zone:  {@zone_name}",
    "Hours:      {@week.describe()}",
    "Bump limit: {@bump_limit}",
  ]
}
