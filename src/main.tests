// The command line, and main's own wording. What each command does is tested in commands/.
import server/scenarios { read_file, run_command }
import ./commands/running { output_of, plan_league, with_players }

test "the organizer is never told that rounds begin at 0" with scenarios {
  command = each(
    "plan league.json --players players.txt --rounds",
    "cards league.json",
    "played league.json",
  )
  with_players(() => {
    outcome = run_command("{command} {each(-1, 0)}")
    expect outcome.exit_code == 2 and not outcome.stderr.contains("at least 0")
    expect outcome == run_command("{command} 0")
    expect not output_of("plan --help").contains("at least 0")
  })
}

test "an option that's given twice is a wrong command line, and saves nothing" with scenarios {
  with_players(() => {
    for command in [plan_league, "leave league.json Resi --after 1"] { _ = output_of(command) }

    saved = read_file("league.json")
    plan_another = "plan another.json --players players.txt --rounds 3"
    for (arguments, option) in [
      ("away league.json Sepp --from 2 --to 2 Vroni --from 3 --to 3", "--from"),
      ("away league.json Sepp --from 2 --to 2 --to 3", "--to"),
      ("leave --after 1 league.json Sepp --after 1", "--after"),
      ("back league.json Resi --from=2 --from 3", "--from"),
      ("back league.json Resi --from 2 --to 2 --to=2", "--to"),
      ("join league.json Toni --from 2 Kathi --from 3", "--from"),
      ("join league.json Toni --to 3 --from 2 --to 2", "--to"),
      ("{plan_another} --players players.txt", "--players"),
      ("{plan_another} --rounds 4", "--rounds"),
      ("{plan_another} --seed 1 --seed 1", "--seed"),
      ("{plan_another} --shuffles 5 --shuffles 1000", "--shuffles"),
    ] {
      outcome = run_command(arguments)
      expect outcome.exit_code == 2 and outcome.stdout == ""
      expect outcome.stderr.contains("{option} was given twice")
      expect read_file("league.json") == saved and read_file("another.json") is none
    }
  })
}

test "the first line names one round, several, or all from one on" {
  (from, to, rounds) =
    each((3, 3, "round 3"), (3, 4, "rounds 3 to 4"), (3, 5, "from round 3"), (5, 5, "from round 5"))
  expect reprint_notice(Span { from, to }, 5) == "Replanned {rounds}, so print those cards again."
}
