// Starts the real server on a simulated network, disk and clock, for the tests in scenes/, which
// has a file for each subject.
import server/scenarios { TestClient, run_command, start }
import ./lines
import ./older_data { read_then }
import ./scenes/requests { log_in, log_in_captain }
import ./scenes/samples { plain_bob, tuesday }

with scenarios

const tower_settings: [Str] = [
  "JOIN_CODE=look-to",
  "CAPTAIN_NAME=tess",
  "CAPTAIN_PASSWORD=tess password",
]

pub fn with_server(scene: fn()) { with_settings(tower_settings, scene) }

pub fn with_settings(settings: [Str], scene: fn()) {
  scenarios.run(main, settings: settings, scene)
}

const marked_tuesday = """
  # Tuesday
  \u{feff}Stedman | 5 | 3.1.5.3.1.3,1
  Plain Bob | 6 | x16x16x16 - 12
  \u{feff}# Grandsire | 5 | 3,1.5.1.5.1
  Original | 6 | x16
  """

// Each program saves one notebook of ann's, as an earlier build did.
fn save_as_before(program: Str) -> u8 {
  {
    match program {
      "tuesday" => _ = older_data.save_notebook([
        (2, lines.read_line(tuesday.lines()[1]), :accepted),
        (3, lines.read_line(tuesday.lines()[2]), :rejected),
        (4, lines.read_line(tuesday.lines()[3]), :pending),
      ])
      "tabbed" => _ = older_data.save_notebook([
        (1, read_then("Plain Bob | 6 | x16x16\u{b}x16,12", "Plain Bob", plain_bob), :rejected),
        (2, lines.read_line("Kent | 6 | 34x34.16x12x16x12x16,16"), :pending),
        (3, read_then("Our Own | 6 | 2−1−1−1−1−1−", "Our Own", "Our Own | 6 | ?"), :rejected),
      ])
      "marked" => {
        written = marked_tuesday.lines()
        id = older_data.save_notebook([
          (2, read_then(written[1], "\u{feff}Stedman", "S | 5 | 3.1.5.3.1.3,1"), :rejected),
          (3, read_then(written[2], "Plain Bob", "P | 6 | x16x16x16x12"), :accepted),
          (4, read_then(written[3], "\u{feff}# Grandsire", "G | 5 | 3,1.5.1.5.1"), :pending),
          (5, lines.read_line(written[4]), :pending),
        ])

        older_data.save_text(id, marked_tuesday)
      }
      else => panic("there's no such notebook")
    }
  } catch e {
    panic("{e}")
  }

  0
}

// The scene is given ann, tess and the notebook's id.
pub fn with_older_notebook(program: Str, scene: fn(TestClient, TestClient, Str)) {
  scenarios.run(
    main,
    autostart: false,
    settings: tower_settings,
    other_programs: save_as_before,
    scene: () => {
      expect run_command("OLD_NAME=ann OLD_PASSWORD='ann password'", program: program).exit_code
        == 0
      start([])  // This hands over to tess, so ann is an ordinary member.
      ann = log_in("ann")
      scene(ann, log_in_captain(), ann.get("/notebooks").text_at("items.0.id"))
    },
  )
}

// Saves what the server did before there were handovers, when each new name added a captain.
fn add_captain_as_before(_program: Str) -> u8 {
  {
    with saved_state.Store = database.open() {
      members.add_admin_from_env("OLD_NAME", "OLD_PASSWORD", database)
    }
  } catch _ {
    return 1
  }

  0
}

// The server is started with no CAPTAIN_NAME, on data in which tess and uma are both captains.
pub fn with_two_captains(scenario: fn()) {
  scenarios.run(
    main,
    autostart: false,
    settings: ["JOIN_CODE=look-to"],
    other_programs: add_captain_as_before,
    scene: () => {
      for name in ["tess", "uma"] {
        added = run_command("OLD_NAME={name} OLD_PASSWORD='{name} password'", program: "old")
        expect added.exit_code == 0
      }

      start([])
      scenario()
    },
  )
}
