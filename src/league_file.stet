// Keeps a league in one JSON file. Reading it tests all of League's claims, so a file that's been
// damaged or edited to break one is refused.
import io
import json
import ./league { Change, League, has_made, keeps_other_cards, keeps_played }
import ./span { Span }

pub type InvalidFile { reason: json.Error }

pub InvalidFile is Shown {
  fn text(self) -> LogLine { "that isn't a valid league file: {@reason}" }
}

// Fails if the file exists, so that a new plan can't replace a league that's under way.
pub fn create(path: Path, league: League) { io.save_new(path, encode(league)) }

pub fn load(path: Path) -> League { decode(io.read(path)) }

// The league as it's saved, and the rounds that were replanned, if any.
pub data Updated { league: League, replanned: Span? }

// Other runs wait for their turn, and a refusal saves nothing.
pub fn update(path: Path, change: Change) -> Updated {
  claim before encode(now) { last decode returned was and keeps_played(was, now) }
  claim before encode(now) { last decode returned was and has_made(change, was, now) }
  claim if succeeds {
    last decode returned was and keeps_other_cards(result.replanned, was, result.league)
  }

  claim if succeeds { last encode(now) returned _ and now == result.league }

  var changed: Updated? = none
  io.update(path, saved => {
    var league = decode(saved else fail io.error(path, :missing))
    replanned = league.apply(change)
    changed = Updated { league, replanned }
    encode(league)
  })

  changed else panic("an update that succeeds has called its closure")
}

fn decode(saved: [u8]) -> League {
  json.decode_saved<League>(saved) catch reason { fail InvalidFile { reason } }
}

fn encode(league: League) -> List<u8> { concat([json.encode(league), "\n"]) }
