// These run the real main on a simulated machine, at a small scale. The scripts in test/ check the
// acoustics at full size.
import server/scenarios { CommandResult, run_command, write_file }

const cup = """
  ; A comment
  ####
  #>>   v
  ####    <#
     #.....#
     ####### ^
  """

// Hole 2 is at the rim, so opening it shrinks the lattice.
const whistle = """
  ; Holes 2 and 5, and no hole 7
  ####
  #>>
  ####  #5#
     #....22
     #####22
  """

const quick = "--scale 1 --puffs 2 --hold 40"

fn with_tool(scene: fn()) {
  scenarios.run(main, autostart: false, files: [("cup.txt", cup), ("whistle.txt", whistle)], scene)
}

fn refusal(message: Str) -> CommandResult {
  CommandResult { exit_code: 2, stderr: "ocarina: {message}\n" }
}

test "a run describes itself and gives a verdict" with scenarios {
  with_tool(() => {
    run = run_command("cup.txt {quick}")
    expect (run.exit_code, run.stderr) == (0, "")
    expect run.stdout.contains("Lattice    44 by 42, which is 1,848 sites\n")
    expect run.stdout.contains("Breath     2 puffs and pauses of 40 steps, 160 steps in all\n")
    expect run.stdout.contains("No clear note: nothing rises above the noise.")
  })
}

test "a seed repeats its run" with scenarios {
  with_tool(() => {
    first = run_command("cup.txt {quick} --seed 5")
    expect run_command("cup.txt {quick} --seed 5") == first
    expect run_command("cup.txt {quick} --seed 6") != first
  })
}

test "a bad drawing is refused" with scenarios {
  with_tool(() => {
    expect run_command("missing") == refusal("\"missing\": no such file or folder")
    write_file("bad", ">.\n##o")
    expect run_command("bad")
      == refusal("line 2, column 3: draw only with spaces and # . > < ^ v, or 1 to 9 for holes")
    write_file("bad", "#.#")
    expect run_command("bad") == refusal("there's nothing to blow, so draw a jet with > < ^ or v")
    expect run_command("cup.txt --scale 16777216")
      == refusal("at this scale, the lattice is too large to hold")
  })
}

test "a number out of range is refused" with scenarios {
  with_tool(() => {
    for option in [
      "--scale 0", "--breath 101", "--breath -1", "--puffs 1", "--hold 31", "--seed x",
    ] {
      run = run_command("cup.txt {option}")
      expect (run.exit_code, run.stdout) == (2, "")
    }
  })
}

test "a hold that no memory could record is refused" with scenarios {
  with_tool(() => {
    run = run_command("cup.txt --scale 1 --hold 9223372036854775807")
    expect (run.exit_code, run.stdout) == (2, "")
    expect run.stderr.contains("--hold")
  })
}

test "a built-in shape stands in for a file" with scenarios {
  with_tool(() => {
    write_file("pipe.txt", Shape.pipe.drawn())
    expect run_command("--shape pipe {quick}") == run_command("pipe.txt {quick}")
    expect run_command(quick) == run_command("--shape ocarina {quick}")
    expect run_command("--shape tuba").exit_code == 2
    expect run_command("cup.txt --shape pipe").stderr.contains("give either a FILE or a --shape")
  })
}

test "a fingering prints the report of its holes redrawn" with scenarios {
  (open, two, five) =
    each(("", "#", "#"), ("--open none", "#", "#"), ("--open 2", " ", "#"), ("--open 52", " ", " "))
  with_tool(() => {
    write_file("redrawn.txt", whistle.replace("2", two).replace("5", five))
    run = run_command("whistle.txt {open} {quick}")
    expect run.exit_code == 0
    expect run == run_command("redrawn.txt {quick}")
  })
}

test "a bad fingering is refused, even after a good one" with scenarios {
  open = each("--open ", "--chart --open ", "--chart --open none,")
  with_tool(() => {
    expect run_command("whistle.txt {open}27") == refusal("the drawing has no hole 7 to open")
    expect run_command("cup.txt {open}1") == refusal("the drawing has no hole 1 to open")
    expect run_command("whistle.txt {open}252")
      == refusal("--open has hole 2 twice in one fingering")
    expect run_command("whistle.txt {open}''")
      == refusal("--open has an empty fingering; to cover every hole, write none")
    expect run_command("whistle.txt {open}20")
      == refusal("--open has 20, but a fingering is digits from 1 to 9, or none")
  })
}

test "several fingerings need a chart" with scenarios {
  with_tool(() => {
    expect run_command("whistle.txt --open {each("2,5", "none,none")}")
      == refusal("--open has several fingerings, which needs --chart")
  })
}

test "a chart prints nothing if the drawing or a later row's lattice is refused" with scenarios {
  with_tool(() => {
    write_file("bad", "#.1")
    expect run_command("bad --chart")
      == refusal("there's nothing to blow, so draw a jet with > < ^ or v")

    // With its hole open, this is 34 characters wide, and with it covered it's 52.
    write_file("wide", ">.                 1")
    expect run_command("wide --chart --open 1,none --scale 400000")
      == refusal("at this scale, the lattice is too large to hold")
  })
}

// The first four entries of each row of a chart.
fn settings_of(arguments: Str) -> List<Text> {
  run = run_command("--chart {arguments}")
  expect (run.exit_code, run.stderr) == (0, "")
  expect run.stdout.starts_with(heading)
  run.stdout.lines()[1..].map(row => row.words().list()[..4].join(" "))
}

test "a chart opens the holes in turn, and goes on past a row with no note" with scenarios {
  with_tool(() => {
    expect settings_of("whistle.txt {quick}") == ["●● none 2 40", "○● 2 2 40", "○○ 25 2 40"]
    expect settings_of("cup.txt {quick}") == ["- none 2 40"]
  })
}

test "a chart plays just the fingerings that are listed" with scenarios {
  with_tool(() => {
    expect settings_of("whistle.txt --open 5,none,52,5 {quick}")
      == ["●○ 5 2 40", "●● none 2 40", "○○ 25 2 40", "●○ 5 2 40"]
  })
}

test "a chart has more puffs than a report, unless they're given" with scenarios {
  with_tool(() => {
    expect run_command("cup.txt --scale 1 --hold 32").stdout.contains("Breath     16 puffs ")
    expect settings_of("cup.txt --scale 1 --hold 32") == ["- none 64 32"]
    expect settings_of("cup.txt --scale 1 --hold 32 --puffs 16") == ["- none 16 32"]
  })
}

test "each row has the default hold of its own lattice" with scenarios {
  with_tool(() => {
    write_file("wide", ">.                 1")
    expect settings_of("wide --scale 1 --puffs 2") == ["● none 2 900", "○ 1 2 700"]
  })
}

test "the margin sets the lattice and the default hold" with scenarios {
  (margin, lattice, hold) = each(
    (0, "12 by 10", "300"),
    (1, "14 by 14", "300"),
    (13, "38 by 38", "800"),
    (64, "140 by 138", "2,800"),
  )
  with_tool(() => {
    run = run_command("cup.txt --scale 1 --puffs 2 --margin {margin}")
    expect (run.exit_code, run.stderr) == (0, "")
    expect run.stdout.contains("Lattice    {lattice}, ")
    expect run.stdout.contains(" pauses of {hold} steps")
  })
}

test "the margin is 16 unless it's given" with scenarios {
  arguments = each("cup.txt", "--shape pipe", "whistle.txt --chart")
  with_tool(() => {
    expect run_command("{arguments} {quick} --margin 16") == run_command("{arguments} {quick}")
  })
}

test "a bad margin is refused by name" with scenarios {
  (chart, margin) = (each("", "--chart"), each("65", "-1", "12.5", "wide", "''", ""))
  with_tool(() => {
    run = run_command("whistle.txt {chart} --margin {margin}")
    expect (run.exit_code, run.stdout) == (2, "")
    expect run.stderr.contains("--margin")
  })
}

test "every row of a chart has the margin" with scenarios {
  with_tool(() => {
    write_file("wide", ">.                 1")
    expect settings_of("wide --scale 1 --puffs 2 --margin 0") == ["● none 2 300", "○ 1 2 100"]
    expect settings_of("wide --scale 1 --puffs 2 --margin 5") == ["● none 2 500", "○ 1 2 300"]
  })
}

test "the smallest drawings play with no margin" with scenarios {
  (text, scale) = (each(">.", "v\n.", ".#<", "####\n#>.#\n####"), each(1, 2))
  with_tool(() => {
    write_file("tiny", text)
    run = run_command("tiny --scale {scale} --margin 0")
    expect (run.exit_code, run.stderr) == (0, "")
    expect run.stdout.contains("No clear note: ") and not run.stdout.contains("NaN")
  })
}
