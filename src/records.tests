import ./samples { record, version }

test "versions are ordered by generation, and then by revision" {
  expect version(1, 9) < version(1, 10) < version(2, 1)
  expect "{version(2, 10)}" == "2.10"
}

test "the higher version wins in either order, and takes no field from the lower" {
  older = record(1, 7, "variant=EU trim=3")
  newer = record(2, 1, "variant=US")
  expect merge(older, newer) == newer
  expect merge(newer, older) == newer
}

test "the incoming record wins a tie" {
  expect merge(record(1, 1, "trim=X"), record(1, 1, "trim=3")) == record(1, 1, "trim=3")
}
