// Where the mats lie along the course. Each place where the runners pass a mat is a point.
import ./notation
import ./paces { Distance, Km }

// A row of the course file.
pub data Marker { name: Text, distance: Distance }

// `shortest_lap` is the distance between the mat's two closest points, or none if it has only one.
pub data Mat { name: Text, last_point: Size, shortest_lap: Km? }

// `distances` and `mat_at` have an item for each point, from the start to the finish. The mats are
// in the order of their first points.
pub type Course {
  pub readonly distances: List<Distance>,
  pub readonly mat_at: List<Size>,
  pub readonly mats: List<Mat>,
}
  claim @distances.size >= 2 and @distances[0] == 0
  claim every i in 0..@distances.size, j in i + 1..@distances.size { @distances[i] < @distances[j] }
  claim @mat_at.size == @distances.size and @mat_at[0] == 0
  claim every point, mat in @mat_at { mat < @mats.size and point <= @mats[mat].last_point }
  claim every at, mat in @mats {
    @mat_at.get(mat.last_point) == at and is_shortest_lap(mat.shortest_lap, at, @mat_at, @distances)
  }

// Whether `lap` is the least distance between two of this mat's points, or none if there aren't
// two.
spec fn is_shortest_lap(lap: Km?, mat: Int, mat_at: [Size], distances: [Distance]) -> Bool {
  opaque
  size = min(mat_at.size, distances.size)
  none_is_shorter = every i in 0..size, j in i + 1..size {
    if mat_at[i] == mat == mat_at[j] {
      lap is some(km) and km.units <= distances[j].units - distances[i].units
    }
  }

  none_is_shorter
    and if lap is some(km) {
      any i in 0..size, j in i + 1..size {
        mat_at[i] == mat == mat_at[j] and km.units == distances[j].units - distances[i].units
      }
    }
}

pub fn Course.new(markers: [Marker]) -> Course {
  proved require markers.size >= 2 and markers[0].distance == 0
  proved require every i in 0..markers.size, j in i + 1..markers.size {
    markers[i].distance < markers[j].distance
  }

  // Each row gives a point, and each name gives one mat.
  claim result.distances.size == markers.size and every point, marker in markers {
    result.distances[point] == marker.distance
      and result.mats[result.mat_at[point]].name == marker.name
  }

  claim every i in 0..result.mats.size, j in i + 1..result.mats.size {
    result.mats[i].name != result.mats[j].name
  }

  var names = List<Text>(), mat_at = List<Size>()
  for point, marker in markers {
    invariant mat_at.size == point and if point > 0 { mat_at[0] == 0 } else { names.is_empty() }
    invariant every i in 0..point { names.get(mat_at[i]) == markers[i].name }
    invariant every i in 0..names.size, j in i + 1..names.size { names[i] != names[j] }

    mat = names.find(marker.name) else names.size
    if mat == names.size { names.push(marker.name) }
    mat_at.push(mat)
  }

  distances = markers.map(marker => marker.distance)
  mats = List.filled_by(names.size, mat => Mat {
    name: names[mat],
    last_point: mat_at.find_last_where(other => other == mat) else panic("each mat has a point"),
    shortest_lap: shortest_lap(mat, mat_at, distances),
  })

  Course { distances, mat_at, mats }
}

fn shortest_lap(mat: Size, mat_at: [Size], distances: [Distance]) -> Km? {
  require mat_at.size == distances.size
  proved require every i in 0..distances.size, j in i + 1..distances.size {
    distances[i] < distances[j]
  }

  claim is_shortest_lap(result, mat, mat_at, distances)

  var shortest: Km? = none
  for to in 0..mat_at.size {
    if mat_at[to] != mat { continue }
    from = mat_at[..to].find_last_where(other => other == mat) else continue
    lap: Km = distances[to] - distances[from]
    shortest = min(lap, shortest else lap)
  }

  shortest
}

// Whether the course passes this mat more than once.
pub fn Course.is_repeated(self, mat: Size) -> Bool {
  require mat < @mats.size
  claim result
    == any i in 0..@mat_at.size, j in i + 1..@mat_at.size { @mat_at[i] == mat == @mat_at[j] }

  @mats[mat].shortest_lap is not none
}

// A repeated mat's point has a name such as line@2.5.
pub fn Course.point_name(self, point: Size) -> Text {
  mat = @mat_at[point]
  name = @mats[mat].name
  if @is_repeated(mat) { "{name}@{notation.format_km(@distances[point])}" } else { name }
}
