// Holds the built program to the site-by-site instrument, for thousands of steps and on several
// numbers of cores.
//
// The plain instrument's record and tally go through the program's own `report`, so the wording can
// change freely. One wrong particle soon changes the whole gas, and so the tally and the plots.
import exec { any_argument }
import io
import /src/drawing { Drawing, Margin }
import /src/flow { Flow }
import /src/grid { PatchWord, Side }
import /src/hearing { hear }
import /src/instrument { Breath, Instrument, Tally }
import /src/performance { Performance }
import /src/plain
import /src/plain_instrument
import /src/plan { Plan }
import /src/record { Hold, Record, Spell }
import /src/report { report }
import /src/shapes { Shape }

const puffs = 2

data Case {
  text: Text,
  scale: Side = 1,
  margin: Margin = 16,
  breath: Breath = 100,
  hold: Hold,
  seed: u64,
}

fn cases() -> List<Case> {
  var all: List<Case> = [
    // A pause this long has the cores' counts collected partway through.
    Case { text: Shape.ocarina.drawn(), scale: 6, hold: 620, seed: 1 },
    Case { text: Shape.soprano.drawn(), breath: 73, hold: 10_001, seed: 2 },
    // This has more tiles than there are cores.
    Case { text: Shape.pipe.drawn(), scale: 10, hold: 75, seed: 3 },
    // Some of this one's blocks are all wall.
    Case { text: ">.\n" + ("#".repeat(1100) + "\n").repeat(3), hold: 100, seed: 4 },
    // Walls, jets and periods are all on this one's edges.
    Case { text: "##..v.#\n>.. ...\n#..#^##", scale: 30, margin: 0, hold: 300, seed: 5 },
  ]

  // The sweep has a version for each number of words that a row has beyond its whole blocks.
  for words in 1..=8 {
    gap = " ".repeat(64 * words - 42 - words)
    text = "#>.#{gap}v.<#\n#.. {gap}# ^#\n" + "\n".repeat(200 / words) + "#"
    all.push(Case { text, breath: 100 - 7 * words, hold: 151, seed: u64(words) })
  }

  all
}

// Plays the plain instrument. A packed one plays beside it, so that every site can be compared.
fn plain_report(case: Case) -> Text {
  drawing = Drawing.parse(case.text, case.margin)
  var model = plain_instrument.Instrument(drawing, case.scale, case.seed)
  var packed = Instrument(drawing, case.scale, case.seed), spells = List<Spell>()
  for spell in 0..2 * puffs {
    breath = if spell % 2 == 0 { case.breath } else { 0 }
    start_count = model.cavity_count()
    var count = start_count, changes = List<Int>()
    for step in 0..case.hold {
      model.step(breath)
      changes.push(model.cavity_count() - count)
      count += changes[step]
    }

    if packed.blow(breath, case.hold) != changes { panic("the cavity's counts differ") }
    compare_sites(packed, model)
    spells.push(Spell(start_count, changes))
  }

  run = Performance {
    grid: model.grid,
    scale: case.scale,
    record: Record { hold: case.hold, sites: model.cavity.size, spells },
    tally: Tally { at_start: model.at_start, blown_in: model.blown_in, let_out: model.let_out },
    flow: Flow(drawing, case.scale),
  }

  plan = Plan { scale: case.scale, breath: case.breath, puffs, hold: case.hold, seed: case.seed }
  report(run, hear(run.record, drawing, plan))
}

fn compare_sites(packed: Instrument, model: plain_instrument.Instrument) {
  for at, bit in model.bits {
    for way, count in packed.gas.census([PatchWord { at: bit / 64, sites: u64(1) << (bit % 64) }]) {
      if (count == 1) != plain.has(model.gas.sites[at] else 0, way) { panic("site {at} differs") }
    }
  }
}

fn built_report(case: Case, cores: Int) -> Text {
  io.save("drawing", case.text)
  Case { scale, breath, hold, seed, .. } = case
  options = "--scale {scale} --breath {breath} --puffs {puffs} --hold {hold} --seed {seed}"
  line = "STET_CORES={cores} \"$PROGRAM\" drawing --margin {case.margin} {options}"
  exec.output("sh -c {any_argument(line)}", timeout: 120s)
}

// The plain instrument doesn't sample the flow, so its picture has no arrows. But it has the same
// walls, and all the paragraphs that follow those have to match.
fn after_picture(text: Str) -> List<Text> {
  paragraphs: List<Text> = text.split_text("\n\n").map(paragraph => "{paragraph}")
  last = paragraphs.find_last_where(paragraph => paragraph.contains("█"))
    else panic("every case has a wall")
  if last + 1 == paragraphs.size { panic("there's nothing left to compare") }
  copy paragraphs[last + 1..]
}

fn main() -> u8 {
  for number, case in cases() {
    (expected, on_one_core) = (plain_report(case), built_report(case, 1))
    if not on_one_core.ends_with(after_picture(expected).join("\n\n")) {
      Console.print("Case {number} printed\n{on_one_core}\nbut the plain gas gives\n{expected}")
      return 1
    }

    for cores in [2, 3, 4, 7] {
      if built_report(case, cores) != on_one_core {
        Console.print("Case {number} has another report on {cores} cores than on one.")
        return 1
      }
    }
  }

  0
}
