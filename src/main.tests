// These tests run the real main on a simulated machine.
import server/scenarios { CommandResult, read_file, run_command }

fn with_tool(scene: fn()) { scenarios.run(main, autostart: false, scene) }

test "generate makes up the same scores for the same seed" with scenarios {
  with_tool(() => {
    printed = run_command("generate --candidates 3").stdout
    expect printed.lines().size == 4 and printed.starts_with("id,province,math,literature,")
    expect run_command("generate --candidates 3 --out made.csv") == CommandResult {}
    expect read_file("made.csv") == printed
    expect run_command("generate --candidates 3 --seed 2").stdout != printed
  })
}
