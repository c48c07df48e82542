test "risk goes to the stretches that the dust came from, even if they're damp" {
  var stretches = List.filled(3, Activity {})
  wisps = [
    Wisp { source: 0, level: 0.0, dry_level: 30.0 },
    Wisp { source: 2, level: 10.0, dry_level: 10.0 },
  ]
  share_dust_risk(edit stretches, wisps, level => level / 80.0)
  expect stretches.map(stretch => stretch.dust_risk) == [0.375, 0.0, 0.125]
}

test "a stretch with no silt carries no risk" {
  var stretches = [Activity {}]
  share_dust_risk(edit stretches, [Wisp { source: 0, level: 0.0, dry_level: 0.0 }], _ => 0.0)
  expect stretches[0].dust_risk == 0.0
}

test "an average is right from the first second, and forgets old traffic" {
  var average = Activity {}
  average.blend(Activity { traffic: 2.0 }, 0)
  expect average.traffic == 2.0
  for second in 1..9000 {
    average.blend(Activity { traffic: if second < 1800 { 2.0 } else { 0.0 } }, second)
  }

  expect 0.0 < average.traffic < 0.05
}
