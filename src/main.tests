// These tests run the real main on a simulated machine.
import server/scenarios { CommandResult, run_command, write_file }

const shop = """
  screen Home
    Cart -> open Cart
  screen Cart
    Back -> back
  """

fn with_tool(scene: fn()) {
  scenarios.run(main, autostart: false, files: [("shop.kit", shop)], scene)
}

fn refusal(exit_code: u8, message: Str) -> CommandResult {
  CommandResult { exit_code, stderr: "screenflow: {message}\n" }
}

test "the kit comes from a file or from standard input" with scenarios {
  with_tool(() => {
    expect run_command("shop.kit")
      == CommandResult { stdout: "Home: Home, Cart\n  Cart: Back -> Home\n" }
    expect run_command("-", input: shop) == run_command("shop.kit")
  })
}

test "a kit that is wrong or can't be read is refused" with scenarios {
  with_tool(() => {
    expect run_command("-", input: "screen A\n Go -> open B")
      == refusal(1, "line 2: there is no screen called 'B'")
    expect run_command("x") == refusal(2, "\"x\": no such file or folder")
    write_file("latin.kit", [0xe9])
    expect run_command("latin.kit") == refusal(2, "the kit file isn't UTF-8 text")
  })
}
