// Runs the real main on a simulated machine, for the tests in end_to_end/, which has a file for
// each subject.
import server/scenarios { CommandResult, run_command }
import ./end_to_end/helpers/configs { Config, config_text }
import ./end_to_end/helpers/lines { summaries }

pub const command = "config.json data"

pub fn with_config(config: Config, scene: fn()) {
  scenarios.run(main, autostart: false, files: [("config.json", config_text(config))], scene)
}

// Returns what's printed by a run that has to end well and log nothing.
pub fn quiet_output(input: Str = "") -> Text {
  result = run_command(command, input: input)
  expect result.exit_code == 0 and result.stderr == ""
  result.stdout
}

pub fn run_quietly(input: Str) -> List<Text> { summaries(quiet_output(input)) }

pub fn run_in(folder: Str, input: [Str]) -> CommandResult {
  run_command("config.json {folder}", input: input.map(line => "{line}\n").join(""))
}
