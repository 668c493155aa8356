// Generated seasons, checked from the printed cards.
import server/scenarios { run_command, write_file }
import ./card_reader { checked_cards, checked_report }
import ./running { output_of, with_players }

// Ten or more can lose four and still be seated.
type Founders = Int where 10 <= it <= 14

type Event =
  | play(Day)
  | leave(pick: u8, before: Day)
  | away(pick: u8, Day, Day)
  | back(pick: u8, Day, Day)
  | join(Day, Day)

type Day = Int where 1 <= it <= 4

test "the cards keep every rule through a season" (
  founders: Founders,
  seed: u32,
  events: [Event; 4],
) with scenarios {
  set_time_limit(120s)
  with_players(() => {
    // Some names begin with others, as P1 and P10 do.
    var names = List<Text>.filled_by(founders, player => "P{founders - player}")
    write_file("players.txt", names.join("\n"))
    _ = output_of("plan league.json --players players.txt --rounds 4 --seed {seed}")
    var playing = List.filled(4, names), played = 0
    var cards = checked_cards(names, playing)
    for event in events {
      var (kept, end) = (4, 4)
      match event {
        :play(round) => {
          _ = output_of("played league.json {round}")
          played = max(played, round)
        }
        :leave(pick, before) => {
          (name, after) = (names[Int(pick) % names.size], before - 1)
          is_allowed = after >= played and playing[after..].any(round => round.has(name))
          outcome = run_command("leave league.json {name.lower_ascii()} --after {after}")
          expect outcome.exit_code == if is_allowed { 0 } else { 1 }
          if is_allowed {
            for edit round in playing[after..] { round.retain(other => other != name) }
            (kept, end) = (after, checked_report(outcome.stdout, names, after + 1, 4))
          }
        }
        :away(pick, one, another) | :back(pick, one, another) => {
          (name, from, to) = (names[Int(pick) % names.size], min(one, another), max(one, another))
          (command, has_seat) = if event is :back(_, _, _) {
            ("back", true)
          } else {
            ("away", false)
          }

          is_allowed =
            from > played and playing[from - 1..to].any(round => round.has(name) != has_seat)
          outcome =
            run_command("{command} league.json {name.lower_ascii()} --from {from} --to {to}")
          expect outcome.exit_code == if is_allowed { 0 } else { 1 }
          if is_allowed {
            for edit round in playing[from - 1..to] {
              round.retain(other => other != name)
              if has_seat { round.push(name) }
            }

            (kept, end) = (from - 1, checked_report(outcome.stdout, names, from, to))
          }
        }
        :join(one, another) => {
          (name, from, to) = ("P{names.size + 1}", min(one, another), max(one, another))
          outcome = run_command("join league.json {name} --from {from} --to {to}")
          expect outcome.exit_code == if from > played { 0 } else { 1 }
          if from > played {
            names.push(name)
            for edit round in playing[from - 1..to] { round.push(name) }
            (kept, end) = (from - 1, checked_report(outcome.stdout, names, from, to))
          }
        }
      }

      earlier = replace(edit cards, checked_cards(names, playing))
      expect cards[..kept] == earlier[..kept] and cards[end..] == earlier[end..]
    }
  })
}
