// Keeps a league in one JSON file. Reading it tests all of League's claims, so a file that's been
// damaged or edited to break one is refused.
import io
import json
import ./league { League }

pub type InvalidFile { reason: json.Error }

pub InvalidFile is Shown {
  fn text(self) -> LogLine { "that isn't a valid league file: {@reason}" }
}

// Fails if the file exists, so that a new plan can't replace a league that's under way.
pub fn create(path: Path, league: League) { io.save_new(path, encode(league)) }

pub fn load(path: Path) -> League { decode(io.read(path)) }

fn decode(saved: [u8]) -> League {
  json.decode_saved<League>(saved) catch reason { fail InvalidFile { reason } }
}

fn encode(league: League) -> List<u8> { concat([json.encode(league), "\n"]) }
