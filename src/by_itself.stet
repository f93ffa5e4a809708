// Whether an occurrence changed by itself, or through a change to its whole series. An export has
// four signs that it was by itself, and each question that a sync asks goes by some of them:
//
//                    struck out   no rule   given away   put off
//   is_displaced        yes         yes        yes         yes
//   is_deleted          yes         yes        no          no
//   has_left_series     yes         no         yes         no
//
// In each function, `last` is the occurrence as it was last seen.
import ./evidence { Evidence }
import ./export { Export }
import ./invite { Invite, Key }

// Whether an occurrence has to count by itself, whatever became of its series.
pub fn is_displaced(last: Invite, evidence: Evidence) -> Bool {
  is_deleted(last.key, evidence.export)
    or is_given_away(last, evidence.export)
    or is_put_off(last, evidence)
}

// Otherwise, one that's missing or has a new time may have gone with the rest.
pub fn went_with_series(last: Invite, evidence: Evidence) -> Bool {
  last.key.occurrence is not none and not is_displaced(last, evidence)
}

// Whether an occurrence that isn't listed was deleted. One that's given away or put off is still on
// the calendar.
pub fn is_deleted(key: Key, export: Export) -> Bool {
  is_struck_out(key, export) or has_no_rule(key, export)
}

// Whether an occurrence's new event says nothing of where its series has gone. One that's put off
// is still in its series. And a series with no rule can only be followed by its occurrences.
pub fn has_left_series(last: Invite, export: Export) -> Bool {
  is_struck_out(last.key, export) or is_given_away(last, export)
}

// It has an EXDATE, or an exception that's canceled, declined or takes no time.
fn is_struck_out(key: Key, export: Export) -> Bool { export.struck_out.has(key) }

// Its series is only a list of occurrences, so there's no rule whose change could have taken it.
fn has_no_rule(key: Key, export: Export) -> Bool { export.itemized_series.has(key.uid) }

// It's still there, with none of the guests that it last had. That's left to its series if it had
// the series' guests then, and has them now.
fn is_given_away(last: Invite, export: Export) -> Bool {
  showing = export.showings.get(last.key) else return false
  (showing.has_own_guests or last.has_own_guests) and not last.has_any(showing.guests)
}

// It's later than its series says, and by more than it was.
fn is_put_off(last: Invite, evidence: Evidence) -> Bool {
  showing = evidence.export.showings.get(last.key) else return false
  former_start = evidence.rekeying.former_key(last.key).occurrence else return false
  showing.start - last.regular_start() > max(last.span.start - former_start, 0s)
}
