// The changes that the assistant makes by hand. src/corrections.stet says when each is refused.
part of ledger

pub fn Ledger.set_standing(edit self, series: Size, is_standing: Bool) {
  claim @meetings == old @meetings
  claim every other: Size {
    @standing.has(other) == if other == series { is_standing } else { (old @standing).has(other) }
  }

  if is_standing { _ = @standing.add(series) } else { _ = @standing.swap_remove(series) }
}

pub fn Ledger.mark_held(edit self, index: Size) { @meetings[index].mark_held() }

pub fn Ledger.drop(edit self, index: Size) { @meetings[index].drop() }

pub fn Ledger.reopen(edit self, index: Size) { @meetings[index].reopen() }

pub fn Ledger.mark_missed(edit self, index: Size) { @meetings[index].mark_missed() }

pub fn Ledger.set_limit(edit self, index: Size, limit: Size?) { @meetings[index].set_limit(limit) }

pub fn Ledger.expect_guest_move(edit self, index: Size, is_expected: Bool) {
  @meetings[index].expect_guest_move(is_expected)
}

pub fn Ledger.attribute_move(edit self, index: Size, move: Size, is_by_guest: Bool) {
  @meetings[index].attribute_move(move, is_by_guest)
}

// Makes `replacement` the new booking of the meeting at `index`, which keeps its history.
pub fn Ledger.link(edit self, index: Size, replacement: Size) {
  require index != replacement, @meetings[replacement].can_stand_in()

  // The debt only ends if the replacement has been held.
  claim (old @meetings)[index].status != :owed
    or @meetings[index].status == :owed
    or (old @meetings)[replacement].status == :held

  // A request to move the new booking still holds, and so does a limit on moving it.
  claim if (old @meetings)[replacement].expects_guest_move {
    @meetings[index].expects_guest_move
  } else {
    spends_request((old @meetings)[index], @meetings[index])
  }

  claim @meetings[index].own_limit
    == ((old @meetings)[replacement].own_limit else (old @meetings)[index].own_limit)

  booking = @meetings[replacement]
  @meetings[index].see(booking.invite)
  @meetings[index].join(booking.series)
  if booking.own_limit is some(limit) { @meetings[index].set_limit(limit) }
  if booking.expects_guest_move { @meetings[index].expect_guest_move(true) }
  if booking.status == :held { @meetings[index].mark_held() }
  @meetings[replacement].give_way()
}
