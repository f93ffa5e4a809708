// The times that one sync goes by, and so which meetings its export can tell us about.
import ./invite { Invite }
import ./meeting { Meeting }
import ./span { Span }

pub data Coverage {
  // From when the previous export was made to as far as its series were spelled out.
  previous: Span,
  // When the new export was made.
  exported: Moment,
  // If the new export leaves out the past, it says nothing about meetings that ended by this time.
  starts: Moment?,
}

// Whether it was still to come, or under way, at the previous export.
pub fn Coverage.was_ahead(self, invite: Invite) -> Bool { invite.span.end > @previous.start }

pub fn Coverage.expects(self, meeting: Meeting) -> Bool {
  meeting.is_booked and @was_ahead(meeting.invite)
}

pub fn Coverage.includes(self, invite: Invite) -> Bool {
  invite.span.end > (@starts else return true)
}

pub fn Coverage.should_show(self, meeting: Meeting) -> Bool {
  @expects(meeting) and @includes(meeting.invite)
}

// A series' rule still gives its occurrences on the days that an export leaves out, though what was
// booked over them is missing. So the export can't show that such a one had its time to itself.
pub fn Coverage.only_implies(self, invite: Invite) -> Bool {
  invite.key.occurrence is not none and not @includes(invite)
}
