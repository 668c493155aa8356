// The league's old C module, which is in legacy/. old_module.c answers this port.

pub type TableSize = Int where 3 <= it <= 4
pub type Shuffles = Int where it >= 1

pub port OldModule {
  // Returns none if this many players can't be seated.
  table_sizes(players: Size) readonly -> List<TableSize>?

  // Returns the players in the order in which they fill those tables. Members a and b have shared a
  // table `meetings[a * members + b]` times.
  best_shuffle(
    players: [Size],
    meetings: [u32],
    members: Size,
    shuffles: Shuffles,
    seed: u64,
  ) readonly -> List<Size>
    require meetings.size == members * members
    require every player in players { player < members }
}
