// These tests run the real main on a simulated machine.
import server/scenarios { CommandResult, run_command }

const moored = "!AIVDM,1,1,,B,177KQJ5000G?tO`K>RA1wUbN0TKH,0*5C"

fn with_tool(scene: fn()) {
  scenarios.run(main, autostart: false, files: [("pier.log", "{moored}\r\n\r\nnoise\r\n")], scene)
}

test "a damaged line is reported with its file and line" with scenarios {
  with_tool(() => {
    expect run_command("pier.log")
      == CommandResult { exit_code: 1, stderr: "pier.log:3: there's no sentence on this line\n" }
    expect run_command("", input: moored) == CommandResult {}
  })
}

test "a missing log ends with exit code 2" with scenarios {
  with_tool(() => {
    expect run_command("x")
      == CommandResult { exit_code: 2, stderr: "ais: \"x\": no such file or folder\n" }
  })
}
