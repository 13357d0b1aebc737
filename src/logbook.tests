import ./fixtures { quick_rig }

test "of settings that miss equally many targets, the nearest is chosen" {
  var log = Logbook(quick_rig())
  for click, (errors, missed) in [
    ([1.1, 1.1], 2),
    ([0.0, 9.0], 1),
    ([0.5, -3.0], 1),
    ([4.0, 0.0], 1),
  ] {
    log.tried[[click]] = Trial { setting: [click], errors, missed }
  }

  expect log.best()?.setting == [2]
}
