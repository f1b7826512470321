// These tests run the real main on a simulated machine.
import server/scenarios { CommandResult, run_command, start_command, write_file }
import ./tests/support/helpers { broken, common, fixed }

fn with_tool(scene: fn()) {
  scenarios.run(
    main,
    autostart: false,
    files: [("table", common), ("broken", broken), ("fixed", fixed)],
    scene,
  )
}

pub fn refused(message: Str) -> CommandResult {
  CommandResult { exit_code: 2, stderr: "colorcheck: {message}\n" }
}

// Runs the command on this graph, in the file shot.graph. The tests in tests/ use it too.
pub fn expect_checked(graph: Str, expected: CommandResult, table_text: Str = common) {
  with_tool(() => {
    write_file("table", table_text)
    write_file("shot.graph", graph)
    expect run_command("shot.graph table") == expected
  })
}

test "a shot with mistakes is reported, and exits with 1" with scenarios {
  expected = """
    broken:5: unknown encoding at smoke (Read)
      rgb has no stated encoding
      reaches final (line 15), preview (line 17)

    broken:9: color converted twice at again (Colorspace)
      in.rgb is linear since decoded (line 7), but should be logc
      reaches final (line 15), preview (line 17)

    broken:13: layers differ in encoding at branded (Over)
      B.rgb is linear since decoded (line 7)
      A.rgb is srgb since logo (line 4), but should be linear
      reaches final (line 15)

    broken:15: highlights lost at final (Write)
      in.rgb was clipped at limit (line 8), but should be intact
      reaches final (line 15)

    Checked 2 delivered outputs: 4 problems.

    """

  with_tool(() => {
    expect run_command("broken table") == CommandResult { exit_code: 1, stdout: expected }
  })
}

test "a clean shot exits with 0, even with a note" with scenarios {
  with_tool(() => {
    expect run_command("fixed table")
      == CommandResult { stdout: "Checked 2 delivered outputs: 0 problems.\n" }

    write_file("noted", "{fixed}spare = Read alpha=opaque")
    noted = run_command("noted table")
    expect noted.exit_code == 0 and noted.stdout.ends_with(": 0 problems, 1 note.\n")
  })
}

test "input that can't be understood exits with 2, and names the file" with scenarios {
  with_tool(() => {
    expect run_command("missing table") == refused("missing: no such file or folder")
    expect run_command("table fixed")
      == refused("fixed:2: expected `encodings NAME...` or `operation NAME`")

    write_file("typo", "\nplate = Reed")
    expect run_command("typo table") == refused("typo:2: the table has no operation named `Reed`")

    write_file("binary", [0xff, 0xfe])
    expect run_command("binary table").exit_code == 2
    expect run_command("fixed").exit_code == 2
  })
}

test "a reader that goes away ends the tool with 141" with scenarios {
  with_tool(() => {
    process = start_command("broken table")
    process.close_output()
    expect process.wait_for_exit(1m) == 141
  })
}
