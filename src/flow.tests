import ./instrument { Breath, Instrument }
import ./sampling { fading_steps }

fn arrow(right: Int, up: Int) -> Text? { Probe { particles: 10_000, right, up }.arrow(1.0) }

test arrow {
  0, 0        => none
  750, 0      => none
  900, 0      => "→"
  -900, 0     => "←"
  0, 900      => "↑"
  900, -520   => "↘"
  2000, 0     => "⇒"
  -2000, 1150 => "⇖"
}

test "samples that see the same eddy count as one" {
  probe = Probe { particles: 10_000, right: 1700, up: 0 }
  expect (probe.arrow(4.0), probe.arrow(5.0)) == ("⇒", none)
}

fn picture_of(text: Str, breath: Breath) -> Text {
  drawing = Drawing.parse(text)
  var instrument = Instrument(drawing, 2, 1), flow = Flow(drawing, 2)
  for _ in 0..2000 / fading_steps(2) {
    _ = instrument.blow(breath, fading_steps(2))
    flow.sample(instrument.gas)
  }

  flow.picture()
}

test "still air has no arrows" {
  expect picture_of("####\n#> .\n####", 0).lines().map(line => line.trim())
    == ["████", "█> ·", "████"]
}

test "air flows down a windway" {
  expect picture_of("#####\n#>>  \n#>> .\n#####", 100).contains("█>>⇒⇒")
}
