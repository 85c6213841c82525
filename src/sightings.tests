fn sighting(start: Int, end: Int) -> Sighting {
  Sighting { id: "{start}", period: Period { start, end } }
}

test "sightings may meet, but can't share a minute" {
  seen = Sightings.empty().including(sighting(100, 200))
  (start, end) = each((71, 101), (199, 229), (120, 150), (50, 250), (100, 200))
  expect seen.including(sighting(start, end)) fails :overlaps
  expect seen.including(sighting(200, 230)).including(sighting(70, 100)).list.map(own => own.id)
    == ["70", "100", "200"]
}

test "a plot has at most 100 sightings" {
  var seen = Sightings.empty()
  for i in 0..100 { seen = seen.including(sighting(30 * i, 30 * i + 30)) }
  expect seen.including(sighting(-30, 0)) fails :too_many
  expect seen.without("60") is some(rest) and rest.including(sighting(-30, 0)).list.size == 100
}

test "removing a sighting leaves the others" {
  seen = Sightings.empty().including(sighting(0, 30)).including(sighting(30, 60))
  expect seen.without("0")?.list == [sighting(30, 60)]
  expect seen.without("60") is none
}
