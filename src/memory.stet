// Keeps what the watcher made of the last roster that it accepted, so that after a restart the next
// one is judged as it would have been before.
import io
import json
import time { Date }
import ./folders { Folders }
import ./ledger { Ledger }
import ./roster { Roster }

pub data Damaged { cause: json.Error }

Damaged is Shown {
  fn text(self) -> LogLine { "state/crew.json is damaged: {@cause}" }
}

// An older version's folder has no such file, so the ledger stands in for anybody who's missing.
pub fn recall(place: Folders, accounts: Ledger, today: Date) -> Roster {
  saved = io.read(place.crew()) catch io.Error { reason: :missing, .. } { copy "\{}".bytes }
  var crew = json.decode_saved<Roster>(saved) catch cause { fail Damaged { cause } }
  accounts.add_missing_workers(edit crew, today)
  crew
}

pub fn save(place: Folders, crew: Roster) { io.save(place.crew(), json.encode(crew)) }
