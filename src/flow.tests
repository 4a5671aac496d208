import ./instrument { Breath, Instrument }

fn arrow(right: Int, up: Int) -> Text? { Probe { particles: 10_000, right, up }.arrow() }

test arrow {
  0, 0        => none
  750, 0      => none
  900, 0      => "→"
  -900, 0     => "←"
  0, 900      => "↑"
  900, -520   => "↘"
  2000, 0     => "⇒"
  -2000, 1150 => "⇖"
}

fn picture_of(text: Str, breath: Breath) -> Text {
  drawing = Drawing.parse(text)
  var instrument = Instrument(drawing, 2, 1), flow = Flow(drawing, 2)
  for _ in 0..2000 / flow.interval {
    _ = instrument.blow(breath, flow.interval)
    flow.sample(instrument.gas)
  }

  flow.picture()
}

test "still air has no arrows" {
  expect picture_of("####\n#> .\n####", 0).lines().map(line => line.trim())
    == ["████", "█> ·", "████"]
}

test "air flows down a windway" {
  expect picture_of("#####\n#>>  \n#>> .\n#####", 100).contains("█>>⇒⇒")
}
