// Starts the real server on a simulated network, disk and clock. The tests that use it are in
// scenes/, which has a file for each subject.
import server/scenarios { run_command }
import ./older_data { OlderData }

with scenarios

pub fn with_server(scene: fn()) {
  with_settings(["JOIN_CODE=look-to", "CAPTAIN_NAME=tess", "CAPTAIN_PASSWORD=tess password"], scene)
}

pub fn with_settings(settings: [Str], scene: fn()) {
  scenarios.run(main, settings: settings, scene)
}

// The scene finds this data on the disk, and has to start the server. No CAPTAIN_NAME is set.
pub fn with_older_data(older: OlderData, scene: fn()) {
  scenarios.run(
    main,
    autostart: false,
    settings: ["JOIN_CODE=look-to"],
    other_programs: _ => {
      older.save_captain() catch e { panic("{e}") }
      0
    },
    scene: () => {
      for name in older.captains {
        saved = run_command("OLD_NAME={name} OLD_PASSWORD='{name} password'", program: "older")
        expect saved.exit_code == 0
      }

      scene()
    },
  )
}
