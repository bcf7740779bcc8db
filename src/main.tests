// The tests in scenes/ run the real main on a simulated machine. There's a file for each subject,
// and scenes/helpers/ has what they share. Only this file can name main, so they all start here.
import server/scenarios { run_command }

pub fn with_machine(scene: fn()) { scenarios.run(main, autostart: false, scene) }

test "the help lists rename" with scenarios {
  with_machine(() => {
    expect run_command("--help").stdout.contains("rename FOLDER OLD NEW")
  })
}
