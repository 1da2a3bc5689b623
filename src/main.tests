// These tests run the real main on a simulated machine.
import server/scenarios { CommandResult, run_command, write_file }
import ./samples

with scenarios

fn with_tool(scene: fn()) {
  scenarios.run(main, autostart: false, files: [("lost.json", samples.small_json)], scene)
}

test "it reads a manifest" {
  with_tool(() => {
    expect run_command("lost.json") == CommandResult { stdout: "4 parcels are missing.\n" }
  })
}

test "a manifest that's missing or wrong is refused" {
  with_tool(() => {
    expect run_command("x")
      == CommandResult { exit_code: 2, stderr: "parcel-hunt: \"x\": no such file or folder\n" }

    write_file("lost.json", samples.small_json.replace(`"name": "B"`, `"name": "A"`))
    expect run_command("lost.json")
      == CommandResult { exit_code: 2, stderr: "parcel-hunt: A is listed twice in parcels\n" }
  })
}
