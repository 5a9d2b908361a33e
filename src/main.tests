// A scene runs the real main on a simulated machine. Those here are about starting, and the rest
// are in scenes/, with a file for each subject. What they share is in scenes/helpers/.
import server/scenarios { CommandResult, move_clock, run_command, write_file }
import ./scenes/helpers/office { post_and_stop, start_with_crew_told }
import ./scenes/helpers/rows { flight }

// Plays a scene that begins on Saturday 9 January 2027, at 09:00 in UTC.
pub fn at_the_office(scene: fn()) { in_time_zone(none, scene) }

pub fn in_time_zone(zone: Str?, scene: fn()) {
  settings: List<Text> = if zone is some(name) { ["TZ={name}"] } else { [] }
  scenarios.run(main, autostart: false, settings: settings.map(line => line[..]), () => {
    move_clock(24h * -51)  // The machine starts on 1 March.
    scene()
  })
}

test "a watcher that can't start says why" with scenarios {
  at_the_office(() => {
    expect run_command("watch crew") == CommandResult {
      exit_code: 1,
      stderr: "tell-the-crew: \"crew/roster.csv\": no such file or folder\n",
    }

    expect run_command("watch crew --near-days=-1").exit_code == 2
    _ = start_with_crew_told([flight("Ann", "1A")])
    expect run_command("watch crew") == CommandResult {
      exit_code: 1,
      stderr: "tell-the-crew: another watcher is using that folder\n",
    }
  })
}

test "a damaged memory of the roster isn't taken for an empty one" with scenarios {
  at_the_office(() => {
    post_and_stop()
    write_file("crew/state/crew.json", "\{")
    result = run_command(each("watch crew", "collect crew"))
    expect result.exit_code == 1 and result.stderr.contains("state/crew.json is damaged")
  })
}
