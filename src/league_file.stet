// Keeps a league in one JSON file. Reading it tests all of League's claims, so a file that's been
// damaged or edited to break one is refused.
import io
import json
import ./league { League }

// Fails if the file exists, so that a new plan can't replace a league that's under way.
pub fn create(path: Path, league: League) { io.save_new(path, encode(league)) }

fn encode(league: League) -> List<u8> { concat([json.encode(league), "\n"]) }
