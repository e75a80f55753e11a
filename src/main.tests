// These tests run the real main on a simulated machine.
import server/scenarios { CommandResult, read_file, run_command }

fn with_tool(scene: fn()) { scenarios.run(main, autostart: false, scene) }

test "a seed always prints the same plate, and another seed a different one" with scenarios {
  with_tool(() => {
    printed = run_command("7")
    expect printed.exit_code == 0 and printed.stderr == ""
    expect printed.stdout.starts_with("<svg ") and printed.stdout.ends_with("</svg>\n")
    expect printed.stdout.count("class='specimen'") == 8
    expect run_command("7") == printed
    expect run_command("-7").stdout != printed.stdout
  })
}

test "--answer prints the second plate, and only that has the route" with scenarios {
  with_tool(() => {
    answer = run_command("7 --answer")
    expect answer.exit_code == 0 and answer.stdout.contains("PLATE II · SURVEY NO. 7<")
    expect answer.stdout.count("class='leg'") == 9 and run_command("7 --answer") == answer
    expect not run_command("7").stdout.contains("class='leg'")
  })
}

test "--out saves what would have been printed" with scenarios {
  with_tool(() => {
    expect run_command("7 --out plate.svg") == CommandResult {}
    expect read_file("plate.svg") == run_command("7").stdout
  })
}

test "a seed that's missing, or isn't a whole number, is refused" with scenarios {
  with_tool(() => {
    refused = run_command(each("", "--answer", "sock", "1.5", "9223372036854775808"))
    expect refused.exit_code == 2 and refused.stdout == "" and refused.stderr.contains("SEED")
  })
}

test "a plate that can't be saved is reported" with scenarios {
  with_tool(() => {
    refused = run_command("7 --out nowhere/plate.svg")
    expect refused.exit_code == 1 and refused.stderr.contains("no such file or folder")
    expect refused.stdout == "" and refused.stderr.contains("nowhere")
  })
}

test "--hint prints the first hints, in place of a plate" with scenarios {
  with_tool(() => {
    stdout = """
      Darkest to palest: 5, 8, 7, 6, 2, 3, 1, 4.
      No. 5 passed the sock to No. 8 at Basket A.
      No. 8 passed the sock to No. 7 at Table X.

      """
    expect run_command("2027 --hint 3") == CommandResult { stdout }
    expect run_command("2027 --hint 3 --out hints.txt") == CommandResult {}
    expect read_file("hints.txt") == stdout
  })
}

test "-o is short for --out" with scenarios {
  with_tool(() => {
    expect run_command("7 --hint 1 -o hints.txt") == CommandResult {}
    expect read_file("hints.txt") == "Darkest to palest: 1, 7, 3, 2, 5, 6, 8, 4.\n"
  })
}

test "the seeds at both ends of the range have hints, before or after the option" with scenarios {
  with_tool(() => {
    (arguments, stdout) = each(
      ("--hint 1 -9223372036854775808", "Darkest to palest: 8, 6, 4, 5, 3, 7, 2, 1.\n"),
      (
        "9223372036854775807 --hint 2",
        "Darkest to palest: 3, 4, 8, 7, 5, 6, 1, 2.\nNo. 3 passed the sock to No. 4 at Table X.\n",
      ),
    )
    expect run_command(arguments) == CommandResult { stdout }
  })
}

test "a number beyond the last hint gives them all" with scenarios {
  with_tool(() => {
    stdout = """
      Darkest to palest: 7, 1, 6, 4, 3, 2, 5, 8.
      No. 7 passed the sock to No. 1 at Table Y.
      No. 1 passed the sock to No. 6 at Basket B.
      No. 6 passed the sock to No. 4 at Table Z.
      No. 4 passed the sock to No. 3 at Basket D.
      No. 3 passed the sock to No. 2 at Basket A.
      No. 2 passed the sock to No. 5 at Basket C.
      No. 5 passed the sock to No. 8 at Table X.

      """
    expect run_command("1 --hint {each(8, 99, Int.max_value())}") == CommandResult { stdout }
  })
}

test "a seed whose route has to be laid out again keeps its hints, and has both answers"
    with scenarios {
  with_tool(() => {
    stdout = """
      Darkest to palest: 1, 2, 6, 8, 5, 3, 4, 7.
      No. 1 passed the sock to No. 2 at Basket B.
      No. 2 passed the sock to No. 6 at Table X.
      No. 6 passed the sock to No. 8 at Basket E.
      No. 8 passed the sock to No. 5 at Basket A.
      No. 5 passed the sock to No. 3 at Basket C.
      No. 3 passed the sock to No. 4 at Table Z.
      No. 4 passed the sock to No. 7 at Basket D.

      """
    expect run_command("-7422982538029278823 --hint 99") == CommandResult { stdout }
    paper = each("", "--paper a4")
    expect run_command("-7422982538029278823 --answer {paper} --out answer.svg") == CommandResult {}
    expect read_file("answer.svg") is some(plate) and plate.count("class='leg'") == 9
  })
}

test "a bad number of hints, or hints with the answer, is refused" with scenarios {
  with_tool(() => {
    rest = each("0", "-1", "1.5", "few", "9223372036854775808", "", "2 --answer")
    refused = run_command("7 --out hints.txt --hint {rest}")
    expect refused.exit_code == 2 and refused.stdout == "" and refused.stderr.contains("--hint")
    expect read_file("hints.txt") is none
  })
}

test "easy is the default, and the other levels name themselves on plate I" with scenarios {
  with_tool(() => {
    expect run_command("2027 --level easy") == run_command("2027")
    level = each("medium", "hard")
    expect run_command("2027 --level {level} --out puzzle.svg") == CommandResult {}
    plate = read_file("puzzle.svg") else panic("nothing was saved")
    expect plate.contains(">PLATE I · SURVEY NO. 2027 · {level.upper_ascii()}<")
    expect plate.contains("class='blot'") and plate.contains("class='census'")
    expect plate.count(">Sighting: No. ") == if level == "hard" { 3 } else { 0 }
  })
}

test "an unknown level is refused" with scenarios {
  with_tool(() => {
    refused = run_command("7 --out plate.svg --level {each("fiendish", "Hard", "1", "")}")
    expect refused.exit_code == 2 and refused.stdout == "" and refused.stderr.contains("--level")
    expect read_file("plate.svg") is none
  })
}

test "only a harder level's answer has blots to restore" with scenarios {
  with_tool(() => {
    expect run_command("7 --level medium --answer --out answer.svg") == CommandResult {}
    expect read_file("answer.svg") is some(plate) and plate.contains(">THE BLOTS, RESTORED<")
    expect not run_command("7 --answer").stdout.contains("RESTORED")
  })
}

test "the hints are for the level that's asked for" with scenarios {
  with_tool(() => {
    stdout = "Darkest to palest: 5, 8, 7, 6, 2, 3, 1, 4.\n"
    expect run_command("2027 --level hard --hint 1") == CommandResult { stdout }
    (level, count) = each(("easy", 8), ("medium", 14), ("hard", 20))
    expect run_command("1 --level {level} --hint 99").stdout.count("\n") == count
  })
}

test "at medium and hard, the hints go on from the shades to the blots" with scenarios {
  with_tool(() => {
    medium = """
      Darkest to palest: 1, 7, 3, 2, 5, 6, 8, 4.
      No. 1 left in Basket D: not A, B or C, since No. 1 and No. 7 would have nowhere to meet between their washes; not E, since No. 1 and No. 7 would share Basket E, but not between their washes.

      """
    expect run_command("7 --level medium --hint 2") == CommandResult { stdout: medium }

    hard = """
      Darkest to palest: 5, 8, 7, 6, 2, 3, 1, 4.
      No. 8 used Table X: not Y, since the census gives Table Y 2 loads, and No. 1 and No. 4 already used it; not Z, since No. 5 and No. 8 would share both Table Z and Basket A.
      No. 7 used Table X: not Y, since the census gives Table Y 2 loads, and No. 1 and No. 4 already used it; not Z, since the census gives Table Z 3 loads, and No. 3, No. 5 and No. 6 already used it.

      """
    expect run_command("2027 --level hard --hint 3") == CommandResult { stdout: hard }
  })
}

test "A3 is the default, and either plate goes on A4 at every level" with scenarios {
  with_tool(() => {
    plate = "{each("7", "48 --level medium", "2027 --level hard")} {each("", "--answer")}"
    expect run_command("{plate} --paper a3") == run_command(plate)
    printed = run_command("{plate} --paper a4")
    expect printed.exit_code == 0 and printed.stdout.contains(" width='297mm' height='210mm' ")
    expect run_command("{plate} --paper a4 --out plate.svg") == CommandResult {}
    expect read_file("plate.svg") == printed.stdout
  })
}

test "the paper doesn't change the hints" with scenarios {
  with_tool(() => {
    paper = "--paper {each("a3", "a4")}"
    (rest, stdout) = each(
      (
        "2027 --hint 2",
        "Darkest to palest: 5, 8, 7, 6, 2, 3, 1, 4.\nNo. 5 passed the sock to No. 8 at Basket A.\n",
      ),
      ("48 --level medium --hint 1", "Darkest to palest: 2, 3, 8, 7, 1, 5, 4, 6.\n"),
    )
    expect run_command("{rest} {paper}") == CommandResult { stdout }
    expect run_command("7 --level hard --hint 99 {paper}")
      == run_command("7 --level hard --hint 99")
  })
}

test "an unknown or missing paper is refused, even with hints" with scenarios {
  with_tool(() => {
    paper = each("a5", "A4", "letter", "", "--answer")
    refused = run_command("7 --out plate.svg {each("", "--hint 1")} --paper {paper}")
    expect refused.exit_code == 2 and refused.stdout == "" and refused.stderr.contains("--paper")
    expect read_file("plate.svg") is none
  })
}

test "--help lists the papers" with scenarios {
  with_tool(() => {
    help = run_command("--help").stdout
    expect help.contains("--paper") and help.contains("(one of a3, a4) (a3 by default)")
  })
}
