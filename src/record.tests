fn record_of(samples: [(Team, Discovery, Turn)]) -> Record {
  var record = Record.new()
  for (team, discovery, turn) in samples { record.collect(Sample { team, discovery, turn }) }
  record
}

fn Record.summary(self) -> Text {
  @firsts
    .map(first => "{first.sample.team.name} {first.sample.discovery.name} {first.reported}")
    .join(", ")
}

test "a later sampler scores if it reports first, and the earlier one then gets nothing" {
  var record = record_of([(:skua, :silica, 3), (:petrel, :silica, 5)])
  record.transmit([:petrel], 7)
  expect record.cargo(:skua).is_empty()

  record.transmit([:skua, :petrel], 8)
  expect record.summary() == "petrel silica 7"
  expect Team.all.map(team => record.points(team)) == [3, 0, 0]
}

test "of two reports on one turn, the earlier sample wins" {
  var record = record_of([(:fulmar, :salt, 3), (:petrel, :salt, 4), (:petrel, :soda, 4)])
  record.transmit([:petrel, :fulmar], 9)
  expect record.summary() == "fulmar salt 9, petrel soda 9"
}

test "a sample can't be sent on the turn that it's collected" {
  var record = record_of([(:skua, :salt, 3)])
  record.transmit([:skua], 3)
  expect record.summary() == ""

  record.transmit([:skua], 4)
  expect record.summary() == "skua salt 4"
}

test "a second sample, or one of a credited discovery, isn't kept" {
  var record = record_of([(:skua, :salt, 3), (:skua, :salt, 5)])
  record.transmit([:skua], 6)
  record.collect(Sample { team: :petrel, discovery: :salt, turn: 7 })
  expect record.samples == [Sample { team: :skua, discovery: :salt, turn: 3 }]
}
