// bumped: reads the command line, the clock and the files, and hands the work to the other modules.
import cli
import io
import printf
import system
import time { Date }
import zone { LocalTime }
import ./corrections { Correction, GuestAsked, Marking }
import ./hours
import ./ledger { Ledger }
import ./listings
import ./planning { Days, Emergency, Suggest }
import ./preferences { Setup }
import ./refusal { Refusal }
import ./slots { Search }
import ./storage { Saved }
import ./syncing
import ./wording { Viewpoint }
import ./zones { moment_in }

// Remembers whose meetings keep getting bumped, and finds them times that are likely to hold.
data Options {
  ledger: cli.File?,  // where everything is remembered (default: bumped.ledger)
  now: LocalTime?,    // act as if it were this earlier time, such as 2027-01-04T09:00
  command: Command,
}

type Command =
  | setup(Setup)  // start a ledger, or show or change its settings
  | sync(export: cli.File, Sync)  // compare a calendar export (.ics) with the last one
  | owed  // list the meetings that are still owed
  | people  // list who has been put off, and how often
  | agenda(Agenda)  // list the coming meetings, with their numbers
  | show(number: Int)  // tell one meeting's history
  | hours  // show which hours of the week get overrun
  | suggest(Suggest)  // find new times for the meetings that need one
  | emergency(Emergency)  // find the least harmful way to fit something in
  | guest_asked(number: Int, GuestAsked)  // the guest asked for the move, so it's no bump
  | held(number: Int)  // the meeting has taken place
  | missed(number: Int)  // it stayed on the calendar, but didn't take place
  | drop(number: Int)  // it's no longer needed
  | reopen(number: Int)  // it's owed after all; undoes held and drop
  | link(owed: Int, replacement: Int)  // an owed meeting was booked again as this other one
  | limit(number: Int, bumps: Size?)  // give it a bump limit of its own, or remove that; 0 pins it
  | standing(number: Int, Marking)  // a later occurrence of its series makes up for a skipped one

data Sync {
  starts: Date?,  // the export leaves out the days before this one
  dry_run: Bool,  // show the changes, but don't save them
  force: Bool,    // accept an export that looks older than the last, or lacks most meetings
}

data Agenda {
  days: Days = 7,  // how far to look ahead
}

Options is cli.Cli {
  ledger as "--ledger FILE", now as "--now TIME", command as "COMMAND"
}

Sync is cli.Cli { starts as "--starts DATE" }
Agenda is cli.Cli

// The planners get the ledger and the preferences just as they were saved.
claim before planning.suggest(given, _, _) {
  last storage.load returned saved and identical(given, saved)
}

claim before planning.make_room(given, _, _) {
  last storage.load returned saved and identical(given, saved)
}

// No command can get round the claims on the planners, on sync or on the corrections.
claim never uses Search.offers except [planning.suggest, planning.make_room]
claim never uses Ledger.sync except [syncing.sync]
claim never uses Ledger.withdraw_misread except [syncing.sync]
claim never uses corrections.apply except [corrections.correct]
claim never uses Ledger.mark_held except [corrections.apply]
claim never uses Ledger.drop except [corrections.apply]
claim never uses Ledger.link except [corrections.apply]
claim never uses Ledger.attribute_move except [corrections.apply]
claim never uses Ledger.expect_guest_move except [corrections.apply]
claim never uses Ledger.mark_missed except [corrections.apply]
claim never uses Ledger.reopen except [corrections.apply]
claim never uses Ledger.set_limit except [corrections.apply]
claim never uses Ledger.set_standing except [corrections.apply]

// A file is only ever written by replacing it whole, in its turn.
claim never uses files except [files.read, storage.change]

// The ledger's path and the time, which every command needs.
data Session { path: Path, clock: Moment, pretended: LocalTime? }

fn Session.viewpoint(self, saved: Saved) -> Viewpoint {
  claim if succeeds { result.now <= @clock }

  home = saved.preferences.zone()
  now = if @pretended is some(local) { moment_in(home, local.date, local.time) } else { @clock }

  // A slip in the year would otherwise mark a year of meetings as held.
  if now > @clock { fail Refusal { message: "--now can't be in the future" } }
  Viewpoint { zone: home, now }
}

fn Session.look(
  self,
  command: pure fn(Saved, Viewpoint) -> List<Text> fails Refusal,
) -> List<Text> {
  saved = storage.load(@path)
  command(saved, @viewpoint(saved))
}

fn Session.change(
  self,
  command: pure fn(edit Saved, Viewpoint) -> List<Text> fails Refusal,
) -> List<Text> {
  storage.change(
    @path,
    () => fail storage.not_set_up(),
    (edit saved) => {
      view = @viewpoint(saved)
      command(edit saved, view)
    },
  )
}

fn Session.set_up(self, setup: Setup) -> List<Text> {
  machine_zone = system.time_zone_name()
  storage.change(
    @path,
    () => Saved { preferences: setup.defaults(machine_zone), ledger: Ledger() },
    (edit saved) => {
      claim saved.ledger == (old saved).ledger

      saved.preferences.apply(setup)
      saved.preferences.describe()
    },
  )
}

// An export only shows what was held up to when it was made, which is taken from the file's date.
fn Session.sync(self, path: Path, options: Sync) -> List<Text> {
  claim if options.dry_run { storage.change never called }

  modified = (io.stat(path) else fail io.error(path, :missing)).modified.moment()
  made = if @pretended is none { min(modified, @clock) } else { @clock }
  file = io.read(path)
  if not options.dry_run {
    return @change(
      (edit saved, view) => syncing.sync(edit saved, request(file, made, options, view), view)
    )
  }

  var saved = storage.load(@path)
  view = @viewpoint(saved)
  syncing.sync(edit saved, request(file, made, options, view), view) + ["Nothing was saved."]
}

fn request(file: [u8], made: Moment, options: Sync, view: Viewpoint) -> syncing.Request {
  starts = options.starts.map(date => view.zone.start_of_day(date))
  syncing.Request { file, exported: min(made, view.now), starts, is_forced: options.force }
}

fn Session.correct(self, number: Int, correction: Correction) -> List<Text> {
  @change((edit saved, view) => corrections.correct(edit saved, number, correction, view))
}

fn run(options: Options) -> List<Text> {
  // Being listed changes nothing that's remembered, so it makes no debt and no bump.
  claim if options.command is :suggest(_) { storage.change never called }

  session = Session {
    path: options.ledger?.path() else "bumped.ledger",
    clock: Clock.now(),
    pretended: options.now,
  }

  match options.command {
    :setup(setup) => session.set_up(setup)
    :sync(export, sync) => session.sync(export.path(), sync)
    :owed => session.look((saved, view) => listings.owed(saved, view))
    :people => session.look((saved, _) => listings.people(saved.ledger))
    :agenda(agenda) => session.look((saved, view) => listings.agenda(saved, agenda.days, view))
    :show(number) =>
      session.look((saved, view) => listings.show(saved, saved.ledger.find(number), view))
    :hours => session.look((saved, view) => listings.week(hours.learn(saved.ledger, view.zone)))
    :suggest(suggest) => session.look((saved, view) => planning.suggest(saved, suggest, view))
    :emergency(emergency) =>
      session.look((saved, view) => planning.make_room(saved, emergency, view))
    :guest_asked(number, asked) => session.correct(number, :guest_asked(asked))
    :held(number) => session.correct(number, :held)
    :missed(number) => session.correct(number, :missed)
    :drop(number) => session.correct(number, :drop)
    :reopen(number) => session.correct(number, :reopen)
    :link(number, replacement) => session.correct(number, :link(replacement))
    :limit(number, bumps) => session.correct(number, :limit(bumps))
    :standing(number, marking) => session.correct(number, :standing(marking))
  }
}

fn main() -> u8 {
  options = cli.read<Options>("bumped") catch e { return cli.report(e) }
  lines = run(options) catch e {
    return match e {
      Refusal(refusal) => io.report(1, "bumped: {system.unquoted_line(refusal.message)}")
      io.Error(error) => io.report(1, "bumped: {error}")
    }
  }

  // Titles and names come from whoever sent an invitation.
  for line in lines { Console.print(printf.replace_control_chars(line)) }
  0
}
