test "every way for three flips to look like one is listed" {
  set_time_limit(120s)
  expect has_every_mimic(mimics)
}

test "the search notices one that's left out" {
  set_time_limit(120s)
  var fewer = copy mimics
  _ = fewer.remove(each(0..4))
  expect not has_every_mimic(fewer)
}
