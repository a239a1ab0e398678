// Runs the real main on a simulated machine, for the tests that need the whole command.
import server/scenarios { CommandResult }
import ./main

pub const shop = """
  screen Home
    Cart -> open Cart
  screen Cart
    Back -> back
  """

pub fn with_tool(scene: fn()) {
  scenarios.run(main.main, autostart: false, files: [("shop.kit", shop)], scene)
}

pub fn refusal(exit_code: u8, message: Str) -> CommandResult {
  CommandResult { exit_code, stderr: "screenflow: {message}\n" }
}
