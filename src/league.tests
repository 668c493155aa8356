import ./hand_made { Tables, league_text, members_named }
import ./old_plan { PlanError }
import ./samples { Members, league_of }

test "a league that can't be seated is refused" {
  members = each(0, 1, 2, 5)
  expect league_of(members, 3) fails PlanError.unseatable(1, _)
}

test "six can drop to four, but not to five" {
  var league = league_of(6, 3)
  expect league.apply(:departure(["P0"], 1)) fails PlanError.unseatable(2, 5)
  _ = league.apply(:departure(["P0", "P4"], 1))
  expect league.rounds[2].tables.map(seats => seats.sorted()) == [[1, 2, 3, 5]]
}

test "a departure is refused if a later one would then leave five" {
  var league = league_of(7, 4)
  _ = league.apply(:departure(["P0"], 3))
  expect league.apply(:departure(["P1"], 1)) fails PlanError.unseatable(4, 5)
}

test "only the whole name finds a member, however it's spelled" {
  var league = League.plan(
    ["Sepp Maier", "Weiß", "Sepp", "Weiss", "Jörg", "Jorg", "Resi"],
    1,
    Draw { seed: 1, shuffles: 1 },
  )
  expect league.apply(:departure(["Maier"], 0)) fails Refusal.no_such_member("Maier")
  _ = league.apply(:departure([" SEPP ", "weiss", "Jo\u{308}rg", "Sepp"], 0))
  expect league.rounds[0].tables.map(seats => seats.sorted()) == [[0, 1, 5, 6]]
}

test "an older league with names that look alike still reads, and each of them can leave" {
  saved = json.encode(league_of(4, 1)).replace("P3", "\u{feff}P0")
  (name, leaver) = each(("P0", 0), ("\u{feff}P0", 3))
  var league = json.decode_saved<League>(saved)
  _ = league.apply(:departure([name], 0))
  expect league.members.find_where(member => member.last_round == 0) == leaver
}

test "if an older league has two spellings of a name, the one that was typed is found" {
  spellings = ["H. D'Or-Li", "H.D'Or-Li", "H. D’Or-Li", "H. D' Or-Li", "H. D'Or - Li"]
  (first, second, typed) = (spellings[each(0..5)], spellings[each(0..5)], spellings[each(0..5)])
  if first == second { return }
  saved = json.encode(league_of(4, 1)).replace("P1", first).replace("P3", second)
  league = json.decode_saved<League>(saved)
  for name in ["{typed}", " {typed.upper_ascii()}", typed.replace("Or", "O\u{ad}r")] {
    expect league.find_member(name) == if typed == second { 3 } else { 1 }
  }
}

test "a league reads back as it was saved" {
  league = league_of(7, 2)
  expect json.decode_saved<League>(json.encode(league)) == league
}

test "a saved league with more repeats than the old module's is refused" {
  saved = json.encode(league_of(16, 5))
  swapped = saved
    .replace(`"rounds"`, `"swap"`)
    .replace(`"old_rounds"`, `"rounds"`)
    .replace(`"swap"`, `"old_rounds"`)
  expect json.decode_saved<League>(swapped) fails json.Error { .. }
}

// Returns a file for seven members and two rounds. Its two seatings have these tables in round 2.
fn saved_with(second: Tables, old_second: Tables) -> Text {
  first: Tables = [[0, 1, 2, 3], [4, 5, 6]]
  league_text(members_named("A B C D E F G"), [first, second], old_rounds: [first, old_second])
}

test "a saved league with less even turns than the old module's is refused" {
  // The second has fewer repeats, but gives G a second turn.
  even: Tables = [[3, 4, 5, 6], [0, 1, 2]]
  uneven: Tables = [[0, 1, 4, 5], [2, 3, 6]]
  expect json.decode_saved<League>(saved_with(even, even)) succeeds
  expect json.decode_saved<League>(saved_with(uneven, uneven)) succeeds
  expect json.decode_saved<League>(saved_with(uneven, even)) fails json.Error { .. }
}

// These ranges go just past the season and the smallest leagues, so that some steps are refused.
const season = 4
type Pick = Int where 0 <= it <= 6

type Step =
  | play(round: Day)
  | leave(first: Pick, second: Pick?, after: After)
  | away(first: Pick, second: Pick?, from: Day, to: Day)
  | back(first: Pick, second: Pick?, from: Day, to: Day?)
  | join(is_pair: Bool, from: Day, to: Day?)

type Day = Int where 1 <= it <= season + 1
type After = Int where 0 <= it <= season

// This says who plays each round, and nothing of where they sit.
type Register { members: Int, played: Int = 0, playing: List<List<Int>> }

// Returns false, and changes nothing, if the league should refuse.
fn Register.set(edit self, named: [Int], from: Int, to: Int, has_seat: Bool) -> Bool {
  if not (@played < from <= to <= season) { return false }

  var playing = copy @playing
  for player in named {
    if @playing[from - 1..to].all(players => players.has(player) == has_seat) { return false }
    for edit players in playing[from - 1..to] {
      players.retain(other => other != player)
      if has_seat { players.push(player) }
    }
  }

  if playing.any(players => players.size is 0..=2 | 5) { return false }
  @playing = playing
  true
}

fn names_for(players: [Int]) -> List<Text> { players.map(player => "P{player}") }

// Returns the change to ask the league for, and whether it should be accepted.
fn Register.follow(edit self, step: Step) -> (Change, Bool) {
  match step {
    :play(round) => {
      if round <= season { @played = max(@played, round) }
      (:played(round), round <= season)
    }
    :leave(first, second, after) => {
      named: List<Int> = [first, second else first]
      (:departure(names_for(named), after), @set(named, after + 1, season, has_seat: false))
    }
    :away(first, second, from, to) => {
      named: List<Int> = [first, second else first]
      (:absence(names_for(named), from, to), @set(named, from, to, has_seat: false))
    }
    :back(first, second, from, to) => {
      named: List<Int> = [first, second else first]
      are_members = named.all(player => player < @members)
      is_accepted = are_members and @set(named, from, to else season, has_seat: true)
      (:comeback(names_for(named), from, to), is_accepted)
    }
    :join(is_pair, from, to) => {
      named: List<Int> = if is_pair { [@members, @members + 1] } else { [@members] }
      is_accepted = @set(named, from, to else season, has_seat: true)
      if is_accepted { @members += named.size }
      (:arrival(names_for(named), from, to), is_accepted)
    }
  }
}

test "a season agrees with a plain list of who plays each round" (
  members: Members,
  steps: [Step; 8],
) {
  set_time_limit(120s)
  var league = league_of(members, season)
  everyone = List<Int>.filled_by(members, player => player)
  var register = Register { members, playing: List.filled(season, everyone) }
  for step in steps {
    earlier = league.rounds
    (change, is_allowed) = register.follow(step)
    var is_accepted = true
    _ = league.apply(change) catch _ { is_accepted = false }
    expect is_accepted == is_allowed

    played = register.played
    expect league.played == played and league.rounds[..played] == earlier[..played]
    expect league.members.size == register.members
    expect json.decode_saved<League>(json.encode(league)) == league
    for index, round in league.rounds {
      seated = round.seats().map(seat => Int(round.player_at(seat)))
      expect seated.sorted() == register.playing[index].sorted()
    }
  }
}
