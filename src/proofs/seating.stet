// Lemmas for the claims in seating.stet.
part of seating

proof fn turns_are_listed(rounds: [Round], player: Player) {
  require every round in rounds { round.players_at_threes() returns _ }
  claim rounds.flat_map(round => round.players_at_threes()).count_of(player)
    == turns_of(rounds, player)

  if rounds.last() is some(last) {
    turns_are_listed(rounds[..rounds.size - 1], player)
    threes_are_listed(last.tables, player)
  }
}

proof fn threes_are_listed(tables: [Table], player: Player) {
  claim tables.filter(seats => seats.size == 3).flat_map(seats => seats).count_of(player)
    == tables.sum(seats => if seats.size == 3 {
      seats.count(seated => seated == player)
    } else {
      0
    })
}
