// The skat command, which reads the arguments and prints the results.
import cli
import io
import ./attendance
import ./cards { Card }
import ./comparison
import ./league { Change, League }
import ./league_file
import ./old_module { Shuffles }
import ./old_plan { Draw }
import ./repeats
import ./roster
import ./span { RoundNumber, Span }

// A league can only be replaced by `update`, which keeps its played rounds.
claim never uses files except [files.read, io.save_new, league_file.update]

// A league is planned with the options that the organizer gave.
claim before League.plan(_, rounds, draw) {
  any cli.read<Command>(_, _, _, _, _) returned :plan(_, options) {
    rounds == options.rounds and draw.seed == options.seed and draw.shuffles == options.shuffles
  }
}

// Its members are all those in the players' file.
claim before League.plan(names, _, _) {
  any roster.parse(text) returned listed { listed == names and io.read_text returned text }
}

// A league is only changed as the organizer asked.
claim before league_file.update(_, change) {
  any cli.read<Command>(_, _, _, _, _) returned command { asks_for(command, change) }
}

spec fn asks_for(command: Command, change: Change) -> Bool {
  match change {
    :played(number) => command is :played(_, round) and round == number
    :departure(leavers, after) =>
      command is :leave(_, names, options) and names == leavers and options.after == after
    :absence(absent, from, to) => command is :away(_, names, options)
      and names == absent
      and options.from == from
      and options.to == to
    :comeback(returning, from, to) => command is :back(_, names, options)
      and names == returning
      and options.from == from
      and options.to == to
    :arrival(newcomers, from, to) => command is :join(_, names, options)
      and names == newcomers
      and options.from == from
      and options.to == to
  }
}

// The cards are those that the organizer asked for, from the league that was read.
claim before print_cards(league, only) {
  (any league_file.load(_) returned loaded { loaded == league })
    and any cli.read<Command>(_, _, _, _, _) returned :cards(_, round) { round == only }
}

// So is the attendance.
claim before print_attendance(league) {
  any league_file.load(_) returned loaded { loaded == league }
}

// Seats a Skat league over several rounds, with few repeat opponents.
type Command =
  | plan(league: cli.File, PlanOptions)           // seat every round, and save a new league file
  | cards(league: cli.File, round: RoundNumber?)  // print the table cards of one round, or of all
  | played(league: cli.File, round: RoundNumber)  // lock the rounds up to this one
  // replan the later rounds without these players
  | leave(league: cli.File, names: Names, LeaveOptions)
  | away(league: cli.File, names: Names, AwayOptions)  // take away their seats in some rounds
  | back(league: cli.File, names: Names, PlayOptions)  // give them seats in some rounds
  | join(league: cli.File, names: Names, PlayOptions)  // add new members for some rounds
  | attendance(league: cli.File)                       // list the rounds that each member plays
  | compare(league: cli.File)                          // compare the repeats with the old module's

data PlanOptions {
  players: cli.File,          // a text file with a name on each line
  rounds: RoundNumber,        // how many rounds to seat
  seed: u32 = 1,              // another seed gives another seating
  shuffles: Shuffles = 1000,  // how many shuffles the old module tries for each round
}

type Names = List<Text> where it.size > 0

data LeaveOptions {
  after: Size,  // the last round that they play, or 0 if they play none
}

data AwayOptions {
  from: RoundNumber,  // the first round that they miss
  to: RoundNumber,    // the last round that they miss
}

data PlayOptions {
  from: RoundNumber,  // the first round to seat them in
  to: RoundNumber?,   // the last round to seat them in, if it isn't the season's last
}

Command is cli.Cli
LeaveOptions is cli.Cli { after as "--after ROUND" }
AwayOptions is cli.Cli { from as "--from ROUND", to as "--to ROUND" }
PlayOptions is cli.Cli { from as "--from ROUND", to as "--to ROUND" }

fn plan(path: Path, options: PlanOptions) {
  names = roster.parse(io.read_text(options.players.path()))
  league =
    League.plan(names, options.rounds, Draw { seed: options.seed, shuffles: options.shuffles })
  league_file.create(path, league)
  Console.print("Seated {names.size} players for {options.rounds.with_noun("round", "rounds")}.")
  print_repeats(league)
}

fn print_repeats(league: League) {
  // The figures are for the whole season, whichever rounds were replanned.
  claim io.printed()
    == "Repeated pairings: {repeats.count(league.rounds)}".bytes
      + " (the old module had {repeats.count(league.old_rounds)}).\n".bytes

  (repeated, old_repeated) = (repeats.count(league.rounds), repeats.count(league.old_rounds))
  Console.print("Repeated pairings: {repeated} (the old module had {old_repeated}).")
}

fn print_cards(league: League, only: RoundNumber?) {
  // It prints the round that was asked for, or else each one in order.
  claim before print_round(shown, number) {
    shown == league and number == (only else 1) + print_round.calls.size
  }

  claim if succeeds {
    print_round.calls.size == if only is none { league.rounds.size } else { 1 }
  }

  for number in (only else 1)..=(only else league.rounds.size) { print_round(league, number) }
}

// A card's lines, and then a blank one.
spec fn as_printed(card: Card) -> [u8] { card.flat_map(line => line.bytes + ['\n']) + ['\n'] }

fn print_round(league: League, number: RoundNumber) {
  // It prints each card of the accepted seating once, and nothing else.
  claim if succeeds {
    io.printed() == cards.for_round(number, league.rounds[number - 1], league.members)
      .flat_map(card => as_printed(card))
  }

  for card in cards.for_round(number, league.round(number), league.members) { print_card(card) }
}

fn print_card(card: Card) {
  claim io.printed() == as_printed(card)

  for line in card { Console.print(line) }
  Console.print("")
}

fn print_attendance(league: League) {
  // It prints each member's line once, and nothing else.
  claim io.printed() == attendance.report(league).flat_map(line => line.bytes + ['\n'])

  for line in attendance.report(league) { Console.print(line) }
}

fn mark_played(path: Path, number: RoundNumber) {
  // The round that it names is the last one that's locked in the league that was saved.
  claim if succeeds {
    any league_file.update returned saved {
      io.printed()
        == "The rounds up to round {saved.league.played} are played, and won't change.\n".bytes
    }
  }

  locked = league_file.update(path, :played(number)).league.played
  Console.print("The rounds up to round {locked} are played, and won't change.")
}

fn replan(path: Path, change: Change) {
  // It names the rounds that were replanned, and counts the repeats in the league that was saved.
  claim before reprint_notice(named, last) {
    any league_file.update returned saved {
      saved.replanned == named and last == saved.league.rounds.size
    }
  }

  claim before print_repeats(league) {
    any league_file.update returned saved { saved.league == league }
  }

  updated = league_file.update(path, change)
  replanned = updated.replanned else panic("a change of attendance replans some rounds")
  Console.print(reprint_notice(replanned, updated.league.rounds.size))
  print_repeats(updated.league)
}

fn reprint_notice(replanned: Span, last: Size) -> Text {
  rounds = if replanned.to == last { "from round {replanned.from}" } else { "{replanned}" }
  "Replanned {rounds}, so print those cards again."
}

fn run(command: Command) {
  // A command that succeeds has done its job.
  claim if succeeds and command is :plan(_, _) {
    any league_file.create(_, saved) returned _ {
      any League.plan returned planned { planned == saved }
    }
  }

  claim if succeeds and command is :cards(_, _) { print_cards returned _ }
  claim if succeeds and command is :played(_, _) { mark_played returned _ }
  claim if succeeds and command is :attendance(_) { print_attendance returned _ }
  claim if succeeds and command is not :plan(_, _) | :cards(_, _) | :attendance(_) | :compare(_) {
    league_file.update returned _
  }

  match command {
    :plan(file, options) => plan(file.path(), options)
    :cards(file, round) => print_cards(league_file.load(file.path()), round)
    :played(file, round) => mark_played(file.path(), round)
    :leave(file, names, options) => replan(file.path(), :departure(names, options.after))
    :away(file, names, options) => replan(file.path(), :absence(names, options.from, options.to))
    :back(file, names, options) => replan(file.path(), :comeback(names, options.from, options.to))
    :join(file, names, options) => replan(file.path(), :arrival(names, options.from, options.to))
    :attendance(file) => print_attendance(league_file.load(file.path()))
    :compare(file) => Console.print(comparison.report(league_file.load(file.path())).trim_end())
  }
}

pub fn main() -> u8 {
  command = cli.read<Command>("skat", reject_repeats: true) catch e { return cli.report(e) }
  run(command) catch e { return io.report(1, "skat: {e}") }
  0
}
