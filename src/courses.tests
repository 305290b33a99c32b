pub fn course_of(rows: [(Str, Distance)]) -> Course {
  Course(rows.map(((name, distance)) => Marker { name, distance }))
}

test "a mat that's listed at several distances is one mat, with a point at each" {
  course = course_of([("line", 0), ("far", 1), ("line", 3), ("far", 4), ("line", 5), ("end", 6)])
  expect course.mat_at == [0, 1, 0, 1, 0, 2]
  expect course.mats == [
    Mat { name: "line", last_point: 4, shortest_lap: 2 },
    Mat { name: "far", last_point: 3, shortest_lap: 3 },
    Mat { name: "end", last_point: 5, shortest_lap: none },
  ]
}

test "only a repeated mat's points have their distance in their names" {
  course = course_of([("line", 0), ("far", 1), ("line", 2.50), ("line", 10), ("line", 10.000001)])
  expect List.filled_by(5, point => course.point_name(point))
    == ["line@0", "far", "line@2.5", "line@10", "line@10.000001"]
}
