import ./benches { aortic_file, plain_circuit }
import ./rig

test "the example's time step is short enough" {
  expect doubts(rig.parse(aortic_file()).settle(), 500).is_empty()
}

test "a step that's as long as the leaflets' travel is doubted" {
  settled = settling.settle(Circuit { ..plain_circuit(), samples_per_beat: 100 }, 500)
  expect doubts(settled, 500)
    .any(line => line.starts_with("With 200 samples per beat, the closing"))
}

test "a check that can't be made is a doubt too" {
  expect doubts(settling.settle(plain_circuit(), 500), 2)
    == ["With 500 samples per beat, the rig doesn't settle."]
}
