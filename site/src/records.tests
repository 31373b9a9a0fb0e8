fn at(seconds: Int) -> Moment { Moment.from_seconds(1_800_000_000 + seconds) }

fn record_with(fields: Str) -> Text {
  `{"seed":7,"progress":{FIELDS},"cast_on":"2027-01-15T08:00:00Z","driven":"2027-01-15T08:00:09Z"}`.replace(
    "FIELDS",
    fields,
  )
}

test "a record reads back exactly, and always takes the same room" (
  seed: Seed,
  share: u32,
  cast_on: Moment,
  driven: Moment,
) {
  made = Progress { courses: 5760.0 / (F64(share) + 1.0), is_finished: share == 0 }
  trip = Kept { seed, progress: made, cast_on, driven }
  expect parse(key_of(seed), trip.record()) == trip
  expect trip.record().size == record_size
}

test "a record is read only under its own seed's key" {
  record = record_with(`"courses":12.5`)
  expect parse("trip/7", record)
    == Kept { seed: 7, progress: Progress { courses: 12.5 }, cast_on: at(0), driven: at(9) }
  expect parse(each("trip/8", "trip/007", "trip/1000007", "7"), record) is none
}

test "an impossible trip is ignored" {
  fields = each(
    `"courses":9999`,
    `"courses":5760.5`,
    `"courses":0`,
    `"courses":-3`,
    `"courses":"NaN"`,
    `"courses":1e999`,
    `"courses":5759.5,"is_finished":true`,
    "",
  )
  expect parse("trip/7", record_with(fields)) is none
}

test "an unreadable trip is ignored" {
  expect parse("trip/7", each("", "moths", "null", "[]", `{"seed":7`)) is none
}

test "of two trips the further is kept, whichever comes first, and a finished one is furthest" {
  in_order = [
    Progress { courses: 0.1 },
    Progress { courses: 0.2 },
    Progress { courses: 5760.0 },
    Progress { courses: 5760.0, is_finished: true },
  ]
  (first, second) = (each(0..4), each(0..4))
  expect merge(merge(none, 7, in_order[first], at(1)), 7, in_order[second], at(2))
    == Kept { seed: 7, progress: in_order[max(first, second)], cast_on: at(1), driven: at(2) }
}
