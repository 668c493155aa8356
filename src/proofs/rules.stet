// Lemmas for the claims in rules.stet.
part of rules

pub proof fn tables_are_proper(rounds: [Round], members: [Member]) {
  require seats_everyone(rounds, members)
  claim repeats.are_proper(rounds, members.size)

  prove every index, round in rounds {
    every table, seats in round.tables { repeats.is_proper(seats, members.size) }
  } by {
    table_is_proper(round, table, present(members, index), members.size)
  }
}

proof fn table_is_proper(round: Round, table: Size, players: [Player], members: Size) {
  require round.seats_exactly(players), table < round.tables.size
  require every player in players { player < members }
  claim repeats.is_proper(round.tables[table], members)

  // Without this step, the proof takes a long search.
  prove every player in round.tables[table] {
    round.tables[table].count(seated => seated == player) <= 1
  }
}

pub proof fn seats_follow_attendance(
  rounds: [Round],
  members: [Member],
  index: Size,
  player: Player,
) {
  require seats_everyone(rounds, members), index < rounds.size
  claim rounds[index].seat_count(player) == Int(is_present(members, player, index))
}
