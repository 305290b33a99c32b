import ./courses { Course }

const course = "mat,km\nfinish,21.0975\nstart,0\n"
const one_check = "mat,mat_time,true_time\nstart,2027-01-06 09:00:02,2027-01-06 09:00:00\n"

test "each runner has a bib and a chip of their own" {
  entries = "bib,name,chip\n7,Ann,A\n"
  expect parse_entries(entries) == [Runner { bib: "7", name: "Ann", chip: "A" }]
  expect parse_entries("{entries}7,Bo,B") fails BadInput {
    line: 3,
    message: "bib 7 is listed twice",
  }

  expect parse_entries("{entries}8,Bo,A") fails BadInput {
    line: 3,
    message: "chip A is listed twice",
  }

  expect parse_entries("{entries}8,Bo,") fails BadInput { line: 3, message: "the chip is missing" }
  expect parse_entries("{entries},Bo,B") fails BadInput { line: 3, message: "the bib is missing" }
}

test "mats are put in order of distance" {
  expect parse_course(course)
    == [Marker { name: "start", distance: 0 }, Marker { name: "finish", distance: 21.0975 }]
}

test "each mat has a name, and each point a distance of its own" {
  row = each("start,0", "other,0.0", ",5", "other,-1", "other,5k", "other,", "other,1.0000001")
  expect parse_course("{course}{row}") fails BadInput { line: 4, .. }
}

test "a mat may be listed at several distances, but only once at each" {
  expect parse_course("{course}finish,10").map(marker => marker.name)
    == ["start", "finish", "finish"]
  expect parse_course("{course}finish,21.09750") fails BadInput {
    line: 4,
    message: "mat finish is listed twice at the same distance",
  }

  expect parse_course("{course}half,0") fails BadInput {
    line: 4,
    message: "mats start and half are at the same distance",
  }
}

test "a course needs a start and a finish" {
  expect parse_course("mat,km\n{each("", "start,0", "half,5\nfinish,10")}") fails BadInput {
    line: none,
    ..,
  }
}

test "each mat gets its own checks" {
  mat_clocks = parse_checks(
    "{one_check}finish,2027-01-06 09:00:00,2027-01-06 09:00:03",
    Course(parse_course(course)).mats,
  )
  offsets = mat_clocks.map(clock => clock.checks.map(check => check.mat_time - check.true_time))
  expect offsets == [[2_000_000], [-3_000_000]]
}

test "checks that are missing, misplaced or contradictory are refused" {
  mats = Course(parse_course(course)).mats
  expect parse_checks(one_check, mats) fails BadInput {
    message: "mat finish has no clock check",
    ..,
  }

  expect parse_checks(
    "{one_check}5k,2027-01-06 09:00:00,2027-01-06 09:00:00",
    mats,
  ) fails BadInput { line: 3, message: "mat \"5k\" isn't on the course" }
  expect parse_checks(
    "{one_check}start,2027-01-06 10:00:00,2027-01-06 08:00:00",
    mats,
  ) fails BadInput {
    message: "mat start has checks that no running clock could give: it showed 2027-01-06 09:00:02 at 2027-01-06 09:00:00, and it showed 2027-01-06 10:00:00 at 2027-01-06 08:00:00",
    ..,
  }
}
