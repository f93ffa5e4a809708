import tzdata
import ./export { Export }
import ./samples { at, invite_at, span_at, take_in }

// A meeting was bumped from Tuesday at 10:00 UTC, and held on Wednesday at 14:00.
fn history() -> Ledger {
  var ledger = Ledger()
  take_in(edit ledger, Export { invites: [invite_at("02 10:00")] }, at("01 08:00"))
  take_in(edit ledger, Export { invites: [invite_at("03 14:00")] }, at("04 08:00"))
  ledger
}

test "an hour that lost a meeting is riskier than an unknown one, and one that kept it is safer" {
  hours = learn(history(), Zone.new_utc())
  expect hours.risk(span_at("09 10:00")) == 37
  expect hours.risk(span_at("09 11:00")) == 16
  expect hours.risk(span_at("10 14:00")) == 12
  expect hours.risk(span_at("09 09:01")) == 37
  expect hours.risk(span_at("10 14:00", 400 * 24h)) == 37
}

test "a guest's move says nothing about the hour" {
  var ledger = history()
  ledger.attribute_move(0, 0, true)
  expect learn(ledger, Zone.new_utc()).record(2, 10) == Record {}
}

test "the hours are local ones" {
  hours = learn(history(), tzdata.load("Asia/Kolkata") else panic("tzdata has Kolkata"))
  expect [14, 15, 16, 17].map(hour => hours.record(2, hour).bumped) == [0, 1, 1, 0]
}
