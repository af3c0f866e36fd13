// The tests in this folder run the real main on a simulated machine, with a file for each subject.
// This has what they share.
import server/scenarios { CommandResult, read_file, run_command, write_file }
import /src/main
import /src/samples { slant }

pub const shapes = """
  piece half1 half2 0,0 1,0 0,1
  piece slant {slant}
  picture bar 0,0 2,0 2,1 0,1
  picture ramp 0,0 2,0 3,1 1,1
  picture mirrored 1,0 3,0 2,1 0,1
  picture big 0,0 2,0 2,2 0,2
  """

pub const one = "piece half1 half2 0,0 1,0 0,1\npicture square 0,0 1,0 1,1 0,1"

// Runs a scene on a machine that has the files shapes, one and broken.
pub fn with_tool(scene: fn()) {
  files = [("shapes", shapes), ("one", one), ("broken", "\npiece a 0,0 2,0 0,1")]
  scenarios.run(main.main, autostart: false, files: files.map(x => (x.0, x.1.bytes)), scene)
}

pub fn prints(exit_code: u8, lines: Str) -> CommandResult {
  CommandResult { exit_code, stdout: "{lines}\n" }
}

pub fn refuses(message: Str) -> CommandResult {
  CommandResult { exit_code: 2, stderr: "silhouettes: {message}\n" }
}

pub fn survey(book: Str, options: Str = "") -> CommandResult {
  write_file("book", book)
  run_command("survey book {options}".trim())
}

// Returns what a command draws, and expects that --svg changes nothing else about its answer.
pub fn svg_from(arguments: Str, input: Str = "") -> Text {
  expect run_command("{arguments} --svg out.svg", input) == run_command(arguments, input)
  read_file("out.svg") else panic("there's no drawing")
}
