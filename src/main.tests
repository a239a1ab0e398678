// These tests run the real main on a simulated machine.
import sim
import server/scenarios { CommandResult, read_file, run_command, write_file }
import ./command { refusal, shop, with_tool }

test "the kit comes from a file or from standard input" with scenarios {
  with_tool(() => {
    expect run_command("shop.kit --routes")
      == CommandResult { stdout: "Home: Home, Cart\n  Cart: Back -> Home\n" }
    expect run_command("-", input: shop) == run_command("shop.kit")
  })
}

test "the sheet is printed or saved, but never over the kit" with scenarios {
  with_tool(() => {
    printed = run_command("shop.kit").stdout
    expect printed.starts_with("<svg ") and printed.ends_with("</svg>\n")
    expect run_command("shop.kit -o shop.svg") == CommandResult {}
    expect read_file("shop.svg") == printed

    expect run_command("- -o shop.svg", input: "oops").exit_code == 1
    expect read_file("shop.svg") == printed

    expect run_command("shop.kit -o ./shop.kit") == refusal(2, "--out would overwrite the kit file")
    expect read_file("shop.kit") == shop
  })
}

test "a kit that comes through standard input isn't overwritten either" with scenarios {
  with_tool(() => {
    expect run_command("- -o shop.kit", input: shop)
      == refusal(2, "--out would overwrite the kit file")
    expect read_file("shop.kit") == shop
  })
}

fn another_kit_is_kept() -> CommandResult {
  refusal(2, "--out would overwrite a kit: that file's name ends in .kit")
}

test "a kit that was changed in a pipe isn't overwritten, and nor is another kit" with scenarios {
  with_tool(() => {
    write_file("my.kit", "kit Old\nscreen Home\n")
    expect run_command("- -o my.kit", input: "kit Newer\nscreen Home\n") == another_kit_is_kept()
    expect read_file("my.kit") == "kit Old\nscreen Home\n"

    write_file("one.kit", "screen Home\n")
    write_file("TWO.KIT", "screen Welcome\n")
    expect run_command("one.kit --routes -o TWO.KIT") == another_kit_is_kept()
    expect read_file("TWO.KIT") == "screen Welcome\n"
  })
}

test "a file that's there is kept just when its name ends in .kit, whatever the run"
    with scenarios {
  stem = each("other", "./old.svg", "")
  (ending, is_kept) =
    each((".kit", true), (".KIT", true), (".kIt", true), (".kit.svg", false), ("kit", false))
  command = each("shop.kit", "- --routes", "- --journey Home")
  with_tool(() => {
    // While the name is free, any will do.
    out = "{stem}{ending}"
    printed = run_command(command, input: shop).stdout
    expect run_command("{command} -o {out}", input: shop) == CommandResult {}
    expect read_file(out) == printed

    contents = each("", "screen Other")
    write_file(out, contents)
    expect run_command("{command} -o {out}", input: shop)
      == if is_kept { another_kit_is_kept() } else { CommandResult {} }
    expect read_file(out) == if is_kept { contents } else { printed }
  })
}

test "a kit's name that a run has just saved to is kept by the next run" with scenarios {
  with_tool(() => {
    expect run_command("- --routes -o routes.kit", input: "screen Home\n") == CommandResult {}
    expect run_command("- --routes -o routes.kit", input: "screen Other\n") == another_kit_is_kept()
    expect read_file("routes.kit") == "Home: Home\n"
  })
}

test "a kit that's created during the run is kept too" with scenarios {
  with_tool(() => {
    operation = each(1..=40)
    (finished, creation) = sim.pause_at_file_operation(
      operation,
      1m,
      () => run_command("shop.kit -o new.kit"),
      _ => write_file("new.kit", "screen New"),
    )

    if operation == 40 { expect creation is none }  // So no operation was left out.
    if creation is not none { expect read_file("new.kit") == "screen New" }
    expect finished == CommandResult {} or finished == another_kit_is_kept()
  })
}

test "a kit that is wrong or can't be read is refused" with scenarios {
  with_tool(() => {
    expect run_command("-", input: "screen A\n Go -> open B")
      == refusal(1, "line 2: there is no screen called 'B'")
    expect run_command("x") == refusal(2, "\"x\": no such file or folder")
    write_file("latin.kit", [0xe9])
    expect run_command("latin.kit") == refusal(2, "the kit file isn't UTF-8 text")
  })
}

test "a warning goes to standard error, and the output is still made" with scenarios {
  with_tool(() => {
    expect run_command("- --routes", input: "screen A\nscreen B") == CommandResult {
      stdout: "A: A\nNot reachable: B\n",
      stderr: "screenflow: line 2: warning: 'B' can't be reached from the first screen\n",
    }
  })
}
