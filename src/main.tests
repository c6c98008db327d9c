// These tests run the real main on a simulated machine.
import server/scenarios { run_command, start_command }

fn with_tool(scene: fn()) { scenarios.run(main, autostart: false, scene) }

test "invent prints a register" with scenarios {
  with_tool(() => {
    invented = run_command("invent 30")
    expect invented.exit_code == 0 and register.parse(invented.stdout).size == 30
    expect run_command("invent 30 --seed 2").stdout != invented.stdout
    expect run_command("invent 0").stdout == register.header_line()
    expect run_command("invent -1").exit_code == 2
  })
}

test "a reader that goes away ends the tool with 141" with scenarios {
  with_tool(() => {
    process = start_command("invent 10")
    process.close_output()
    expect process.wait_for_exit(1m) == 141
  })
}
