import ./samples { at, invite_at }

fn moved_to(starts: [Str]) -> Meeting {
  var meeting = Meeting(invite_at("02 10:00"))
  for start in starts { meeting.see(invite_at(start)) }
  meeting
}

test "each postponement is one bump, and an earlier time is none" {
  expect moved_to(["03 10:00", "03 10:00", "04 10:00"]).bumps() == 2
  expect moved_to(["01 10:00"]).bumps() == 0
  expect moved_to(["01 10:00"]).status == :on_track
}

test "a deletion and its rebooking are one bump, or none if the old time is given back" {
  var meeting = moved_to([])
  meeting.remove(false)
  meeting.remove(false)
  expect meeting.bumps() == 1

  is_restored = each(false, true)
  meeting.see(invite_at(if is_restored { "02 10:00" } else { "05 10:00" }))
  expect meeting.bumps() == if is_restored { 0 } else { 1 }
  expect meeting.status == :owed
}

test "a guest's request excuses one move, whether it's noted before or after" {
  var meeting = moved_to(["03 10:00"])
  meeting.attribute_move(0, true)
  meeting.expect_guest_move(true)
  meeting.see(invite_at("04 10:00"))
  expect meeting.bumps() == 0 and meeting.status == :owed
  meeting.see(invite_at("05 10:00"))
  expect meeting.bumps() == 1
}

test "a guest's own meeting is only bumped if the executive declines it" {
  var meeting = Meeting(Invite { ..invite_at("02 10:00"), is_run_by_guest: true })
  is_declined = each(false, true)
  meeting.remove(is_declined)
  expect meeting.bumps() == if is_declined { 1 } else { 0 }
}

test "a meeting is held once it's over, and owed again if it's then put off" {
  var meeting = moved_to(["03 10:00"])
  meeting.confirm(at("03 10:59"))
  expect meeting.status == :owed
  meeting.confirm(at("03 11:00"))
  expect meeting.status == :held
  meeting.see(invite_at("04 10:00"))
  expect meeting.status == :owed and meeting.bumps() == 2
}

test "deleting a meeting that was dropped isn't a bump" {
  var meeting = moved_to([])
  meeting.drop()
  meeting.remove(false)
  expect meeting.status == :dropped and meeting.bumps() == 0
}
