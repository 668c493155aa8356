// League files that are written by hand, and so needn't keep any rule.
import json { Json }
import ./member { Member }
import ./old_plan { Draw }

// One round's tables, which may have any sizes and any numbers.
pub type Tables = List<List<Int>>

data RoundEntry { tables: Tables }

data LeagueEntry {
  members: List<Member>,
  draw: Draw,
  played: Int,
  rounds: List<RoundEntry>,
  old_rounds: List<RoundEntry>,
}

LeagueEntry is Json

// Returns a member for each word, who plays every round.
pub fn members_named(names: Str) -> List<Member> { names.words().map(name => Member { name }) }

pub fn league_text(
  members: [Member],
  rounds: [Tables],
  old_rounds: [Tables],
  played: Int = 0,
  shuffles: Int = 1,
) -> Text {
  json.encode(LeagueEntry {
    members,
    draw: Draw { seed: 1, shuffles },
    played,
    rounds: rounds.map(tables => RoundEntry { tables }),
    old_rounds: old_rounds.map(tables => RoundEntry { tables }),
  })
}
