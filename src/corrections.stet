// The commands with which the assistant says what an export can't show.
import cli
import ./ledger { Ledger }
import ./listings
import ./meeting { Move, guest_asked }
import ./refusal { Refusal }
import ./standing { cheats_nobody, is_squared }
import ./storage { Saved }
import ./wording { Viewpoint, heading, making_up }

pub data GuestAsked {
  move: Int?,  // which move, as `show` numbers them (default: the latest)
  next: Bool,  // the move hasn't been synced yet
  undo: Bool,  // it wasn't the guest's request after all
} where not (next and move is not none), "--next and --move can't be used together"

pub data Marking {
  undo: Bool,  // it isn't a standing meeting after all
}

pub GuestAsked is cli.Cli
pub Marking is cli.Cli

pub type Correction =
  | guest_asked(GuestAsked)
  | held
  | missed
  | drop
  | reopen
  | link(replacement: Int)
  | limit(Size?)
  | standing(Marking)

fn refuse(index: Size, reason: Str) -> Refusal { Refusal { message: "#{index + 1} {reason}" } }

// Corrects a meeting and shows it, and then tells of the debts that this made up or brought back.
pub fn correct(
  edit saved: Saved,
  number: Int,
  correction: Correction,
  view: Viewpoint,
) -> List<Text> {
  claim if succeeds { is_squared(saved.ledger) and cheats_nobody(saved.ledger) }
  claim saved.preferences == (old saved).preferences

  // Marking and unmarking change nobody's bumps, and no command changes another meeting's.
  claim saved.ledger.meetings.size == old saved.ledger.meetings.size
  claim every other, was in old saved.ledger.meetings {
    saved.ledger.meetings[other].moves == was.moves
      or (other == number - 1 and correction is not :standing(_))
  }

  index = saved.ledger.find(number)
  before = saved.ledger.meetings.map(meeting => meeting.status)
  apply(edit saved.ledger, index, correction)
  saved.ledger.make_up()

  var lines = listings.show(saved, index, view)
  for other, was in before {
    meeting = saved.ledger.meetings[other]
    told = making_up(was, meeting.status) else continue
    lines += [heading(other, meeting), "  {told}"]
  }

  lines
}

pub fn apply(edit ledger: Ledger, index: Size, correction: Correction) {
  require index < ledger.meetings.size

  // A correction ends no debt but the one that it names, and only if that's what it's for.
  claim ledger.meetings.size == old ledger.meetings.size
  claim every other, before in old ledger.meetings {
    not before.is_debt()
      or ledger.meetings[other].status == :owed
      or ledger.meetings[other].status == before.status
      or (other == index and correction is :held | :drop | :link(_))
  }

  // Each command leaves the meeting as it says.
  claim if succeeds {
    status = ledger.meetings[index].status
    match correction {
      :held => status == :held
      :drop => status == :dropped
      :missed | :reopen => status == :owed
      :guest_asked(_) | :limit(_) | :standing(_) => status == (old ledger.meetings)[index].status
      :link(_) => status is :owed | :held
    }
  }

  // Only reopening one that was made up makes it a debt of its own.
  claim every other, before in old ledger.meetings {
    is_reopened = other == index and correction is :reopen and before.status is :made_up(_)
    ledger.meetings[other].is_own_debt == (before.is_own_debt or is_reopened)
  }

  // `limit` sets the limit that it's given.
  claim if correction is :limit(limit) { succeeds and ledger.meetings[index].own_limit == limit }

  // `standing` marks or unmarks any meeting that's in a series, and changes no meeting.
  claim if correction is :standing(marking) {
    ledger.meetings == old ledger.meetings
      and succeeds == (ledger.meetings[index].series is not none)
      and if succeeds {
        ledger.is_standing(ledger.meetings[index]) == not marking.undo
      }
  }

  // No other meeting's moves change, and nor does its limit or its guest's request.
  claim every other, before in old ledger.meetings {
    after = ledger.meetings[other]
    other == index
      or (after.moves == before.moves
        and after.own_limit == before.own_limit
        and after.expects_guest_move == before.expects_guest_move)
  }

  // A correction adds at most one bump, and none if the guest had asked or declined. `missed` is
  // the executive's doing even if a guest is the organizer, as declining would be.
  spec was = (old ledger.meetings)[index]
  claim if succeeds {
    now = ledger.meetings[index]
    match correction {
      :missed => now.bumps()
        == was.bumps() + if guest_asked(was, by_executive: true) { 0 } else { 1 }
      :link(_) => if was.is_booked {
        is_put_off = now.invite.span.start > was.invite.span.start
        is_bump = is_put_off and not guest_asked(was, by_executive: false)
        now.bumps() == was.bumps() + if is_bump { 1 } else { 0 }
      } else {
        now.bumps() <= was.bumps()
      }
      :guest_asked(request) => if request.next {
        now.moves == was.moves and now.expects_guest_move == not request.undo
      } else {
        number = request.move else was.moves.size
        1 <= number <= was.moves.size
          and now.moves == was.moves.with_item_at(number - 1, Move {
            ..was.moves[number - 1],
            is_by_guest: not request.undo,
          })
      }
      :held | :drop | :reopen | :limit(_) | :standing(_) => now.moves == was.moves
    }
  }

  // The guest's request is never refused, if there's a move for it.
  claim if correction is :guest_asked(request)
      and (request.next or 1 <= (request.move else was.moves.size) <= was.moves.size) {
    succeeds
  }

  meeting = ledger.meetings[index]
  match correction {
    :guest_asked(request) => note_guest_request(edit ledger, index, request)
    :held | :drop => {
      if not meeting.is_open() { fail refuse(index, "is already settled") }
      if correction is :held { ledger.mark_held(index) } else { ledger.drop(index) }
    }
    :missed => {
      if not (meeting.is_booked and ledger.has_passed(meeting)) {
        fail refuse(index, "has no time that had passed by the latest export")
      }

      ledger.mark_missed(index)
    }
    :reopen => {
      if meeting.is_open() { fail refuse(index, "hasn't been settled") }
      ledger.reopen(index)
    }
    :limit(limit) => ledger.set_limit(index, limit)
    :standing(marking) => {
      series = meeting.series else fail refuse(index, "isn't in a series")
      ledger.set_standing(series, not marking.undo)
    }
    :link(number) => {
      replacement = ledger.find(number)
      if not ledger.needs_time(meeting) { fail refuse(index, "isn't waiting for a new time") }
      if not ledger.meetings[replacement].can_stand_in() {
        fail refuse(replacement, "isn't a booked meeting with no history of its own")
      }

      ledger.link(index, replacement)
    }
  }
}

fn note_guest_request(edit ledger: Ledger, index: Size, request: GuestAsked) {
  if request.next { return ledger.expect_guest_move(index, not request.undo) }
  moves = ledger.meetings[index].moves.size
  if moves == 0 {
    fail refuse(index, "hasn't been moved. For a move that's still to be synced, add --next")
  }

  number = request.move else moves
  if not (1 <= number <= moves) { fail refuse(index, "has no move {number}") }
  ledger.attribute_move(index, number - 1, not request.undo)
}
