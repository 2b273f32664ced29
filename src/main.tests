// These tests run the real main on a simulated machine.
import server/scenarios { run_command }

fn with_program(scene: fn()) { scenarios.run(main, autostart: false, scene) }

test "it prints the road" with scenarios {
  with_program(() => {
    expect run_command("").stdout.contains("THE GRAND ROAD, PURI")
  })
}

test "a wrong option is refused" with scenarios {
  with_program(() => {
    for arguments in ["--day -1", "--day 4294967296", "--day soon", "extra"] {
      expect run_command(arguments).exit_code == 2
    }
  })
}
