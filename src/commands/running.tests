// The tests in this folder run the real main, and the real C, on a simulated machine. These are the
// steps that they share.
import server/scenarios { CommandResult, run_command, write_file }
import ../main

pub const players = "Resi\nSepp\nVroni\nXaver\nZenzi\nJörg\nWastl\nLiesl\nKorbinian\n"
pub const plan_league = "plan league.json --players players.txt --rounds 3"

pub fn with_players(scene: fn()) {
  scenarios.run(main.main, autostart: false, files: [("players.txt", players)], scene)
}

// Runs a command that has to succeed, and returns what it prints.
pub fn output_of(arguments: Str) -> Text {
  outcome = run_command(arguments)
  expect outcome.stderr == "" and outcome.exit_code == 0
  outcome.stdout
}

pub fn plan_for(members: Size, rounds: Int) -> Text {
  write_file("players.txt", List.filled_by(members, player => "P{player}").join("\n"))
  output_of("plan league.json --players players.txt --rounds {rounds}")
}

pub fn refusal(message: Str) -> CommandResult {
  CommandResult { exit_code: 1, stderr: "skat: {message}\n" }
}

pub fn replanned(rounds: Str, repeats: Int, old_repeats: Int? = none) -> Text {
  "Replanned {rounds}, so print those cards again.\n"
    + "Repeated pairings: {repeats} (the old module had {old_repeats else repeats}).\n"
}

// This is what `compare` prints for nine players over eight rounds.
pub const nine_over_eight_rounds = """
  Repeated pairings               Old module  Accepted
  Round 1, 9 players                       0         0
  Round 2, 9 players                       0         0
  Round 3, 9 players                       0         0
  Round 4, 9 players                       0         0
  Round 5, 9 players                       9         9
  Round 6, 9 players                       9         9
  Round 7, 9 players                       9         9
  Round 8, 9 players                       9         9
  Total                                   36        36

  Turns each at tables for three           8         8

  """
