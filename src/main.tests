// These tests run the real main on a simulated machine.
import server/scenarios { CommandResult, run_command }

fn with_files(files: [(Str, [u8])], scene: fn()) {
  scenarios.run(main, autostart: false, files: files, scene)
}

fn refused(message: Str) -> CommandResult {
  CommandResult { exit_code: 2, stderr: "hashcheck: {message}\n" }
}

test "the dump comes from a file or from standard input" with scenarios {
  with_files([("dump", "3 -1 5")], () => {
    expected = CommandResult { stdout: "The table has 3 slots.\n" }
    expect run_command("dump --empty -1") == expected
    expect run_command("-", input: "3 - 5") == expected
  })
}

test "a bad dump is refused with the place and the reason" with scenarios {
  with_files([], () => {
    expect run_command("absent") == refused("\"absent\": no such file or folder")
    expect run_command("-", input: "") == refused("dump: the dump has no slots")
    expect run_command("-", input: "0: 1\n2: 3")
      == refused("dump, line 2: expected slot 1, but found '2'")
    expect run_command("- --empty 0 --tombstone 0", input: "0").exit_code == 2
  })
}
