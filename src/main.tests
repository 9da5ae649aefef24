// These tests run the real main on a simulated machine.
import json
import server/scenarios { CommandResult, run_command }
import ./samples { sample_rules }

test "sound rules pass, and others don't" with scenarios {
  good = json.encode(sample_rules())
  scenarios.run(main, autostart: false, files: [("good", good), ("bad", "\{}")], () => {
    expect run_command("good") == CommandResult {}
    expect run_command("bad").exit_code == 1
  })
}
