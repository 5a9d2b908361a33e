// tell-the-crew watch FOLDER [--quiet DURATION] [--near-wait DURATION] [--near-days N]
// tell-the-crew collect FOLDER
// tell-the-crew remind FOLDER WORKER
import cli
import io
import sockets
import system
import time { Date }
import zone
import ./collector
import ./folders { Folders }
import ./reminders
import ./waits { Policy }
import ./watcher

// Tells each worker when their own plans in FOLDER/roster.csv have changed.
type Command =
  | watch(folder: cli.File, Watch)  // watch the roster, and keep notices in FOLDER/outbox
  | collect(folder: cli.File)       // print the waiting notices, and move them to FOLDER/collected
  // print a reminder of the coming trips of the worker with that staff number or name
  | remind(folder: cli.File, worker: Text)

data Watch {
  quiet: Wait = 30m,     // send distant changes once no plan has changed for this long
  near_wait: Wait = 1m,  // send a near change this long after it's first saved
  near_days: Size = 1,   // a trip is near if it's at most this many days after today
}

type Wait = Duration where it >= 0s

Command is cli.Cli

Watch is cli.Cli {
  quiet as "--quiet DURATION", near_wait as "--near-wait DURATION"
}

fn run(command: Command) {
  local = zone.local(system.time_zone())
  today = local.to_local(Clock.now()).date
  match command {
    :watch(folder, Watch { quiet, near_wait, near_days }) => {
      watcher.run(Folders { top: folder.path() }, Policy { quiet, near_wait, near_days }, local)
    }
    :collect(folder) => collect(Folders { top: folder.path() }, today)
    :remind(folder, worker) => reminders.run(Folders { top: folder.path() }, worker, today)
  }
}

// The notice in hand gets five seconds to be printed, so this leaves time to say that it wasn't.
const grace_time = 10s

fn collect(place: Folders, today: Date) {
  (_, received) =
    sockets.until_signal([:int, :term, :hup], grace_time, () => collector.run(place, today))
  if received is some(signal) { Signals.exit_with_signal(signal) }
}

fn main() -> u8 {
  command = cli.read<Command>("tell-the-crew") catch e { return cli.report(e) }
  run(command) catch e {
    return io.report(1, "tell-the-crew: {system.unquoted_line("{e}")}")
  }

  0
}
