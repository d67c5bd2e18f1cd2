import ./fixtures { probe_at }

test "a probe travels at the speed of the track that it ends on" {
  expect probe_at(3, 10, 5).after(:wait) == probe_at(3, 12, 5)
  expect probe_at(3, 10, 5).after(:down) == probe_at(2, 14, 4)
  expect probe_at(3, 10, 5).after(:up) == probe_at(4, 11, 4)
  expect probe_at(2, 21, 1).after(:down) == probe_at(1, 3, 0)
}

test "a probe can't leave the board or burn fuel that it doesn't have" {
  expect probe_at(1, 0, 5).refusal(:down) == :no_lower_track
  expect probe_at(4, 0, 5).refusal(:up) == :no_higher_track
  expect probe_at(2, 0, 0).refusal(:up) == :no_fuel
  expect probe_at(2, 0, 0).refusal(:wait) is none
}

test "a course is refused if any of its moves would be" {
  expect probe_at(3, 0, 2).course_refusal([:down, :wait, :up]) is none
  expect probe_at(3, 0, 2).course_refusal([:down, :wait, :up, :up]) == :no_fuel
  expect probe_at(3, 0, 5).course_refusal([:up, :up, :down]) == :no_higher_track
}

test "a probe beside the moon's lane meets the plume once in each lap of the moon" {
  var probe = probe_at(each(2, 3), each(0..sector_count), 0), moon: Sector = 0, flybys = 0
  for _ in 0..sector_count {
    probe = probe.after(:wait)
    moon = ahead(moon, moon_speed)
    if probe.place.is_in_plume(moon) { flybys += 1 }
  }

  expect flybys == 1
}

test "the window is sectors 0 and 1 of the outer two tracks" (place: Place) {
  expect place.is_in_window() == [(3, 0), (3, 1), (4, 0), (4, 1)].has((place.track, place.sector))
}
