// These tests run the real main on a simulated machine.
import server/scenarios { CommandResult, run_command }

fn with_tool(scene: fn()) { scenarios.run(main, autostart: false, scene) }

test "lists the set" with scenarios {
  with_tool(() => {
    expect run_command("--set 1") == CommandResult { stdout: "0-0 0-1 1-1\n" }
    expect run_command("--set 19").exit_code == 2
  })
}
