// The command line. The tests of what the commands print are in command_tests/, by subject.
import server/scenarios { CommandResult, run_command, write_file }

const example_kit: Str = embed "../example/kit.json"

const small_kit = `
  {"spacing": {"sm": "10px"},
   "components": {"bar": {"gap": "sm", "children": [
     {"name": "logo", "min": 40, "max": 50}, {"name": "search", "min": 50}]}},
   "layouts": {"shop": {"children": [
     {"name": "side", "min": 20, "grow": 0}, {"name": "top", "use": "bar"}]}}}
  `

// Runs `scene` on a machine that has the program, and the kits `small` and `example`.
pub fn with_tool(scene: fn()) {
  scenarios.run(
    main,
    autostart: false,
    files: [("small", small_kit), ("example", example_kit)],
    scene,
  )
}

test "both commands go from 320 to 1920 unless they're told otherwise" with scenarios {
  with_tool(() => {
    write_file("one", `{"layouts": {"page": {"children": [{"name": "a"}]}}}`)
    var expected: Text = measurements.header
    for width in 320..=1920 { expected.add("{width},page,{width},0,1,0,0,a,0,{width}\n") }
    expect run_command("measure one") == CommandResult { stdout: expected }
    expect run_command("compare one").stdout.lines()[2]
      == "Screen widths 320 to 1920 px, with a tolerance of 2 px."
  })
}

test "a bad command line or kit exits with 2" with scenarios {
  with_tool(() => {
    expect run_command("measure absent")
      == CommandResult { exit_code: 2, stderr: "widths: \"absent\": no such file or folder\n" }

    write_file("bad", `{"layouts": {"a": {"children": [{"name": "b", "use": "c"}]}}}`)
    expect run_command("measure bad")
      == CommandResult { exit_code: 2, stderr: "widths: a/b: no component is named c\n" }

    backward = run_command("measure small --from 2 --to 1")
    expect backward.exit_code == 2 and backward.stderr.contains("--from is above --to")
    expect run_command("measure small --from=-1").exit_code == 2
  })
}
