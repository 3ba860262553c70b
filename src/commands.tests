// For the tests that run the real main on a simulated machine.
import server/scenarios { CommandResult }

pub const make = "index library --out index --rate 8000"

pub fn refusal(message: Str) -> CommandResult {
  CommandResult { exit_code: 1, stderr: "airplay: {message}\n" }
}

// Leaves out the count of matches, which any change to the peaks would alter.
pub fn rows(result: CommandResult) -> List<Text> {
  expect result.exit_code == 0 and result.stderr == ""
  result.stdout.lines().map(line => {
    cells = line.split('\t').list()
    "{cells[0]} {cells[1]} {cells[2]} {cells[4]}"
  })
}
