import ./rejection { Rejection }

type Outcome = query(Query) | rejected(Rejection)

fn outcome_of(read: fn() -> Query fails Rejection) -> Outcome {
  :query(read() catch rejection { return :rejected(rejection) })
}

fn parse_whole(line: [u8]) -> Query {
  :consult(:open(query)) = protocol.parse(line) else panic("that's a query")
  query
}

// Returns the outcome, which has to be the same as for the whole line.
fn read_in_parts(line: [u8], part_size: Int) -> Outcome {
  expected = outcome_of(() => parse_whole(line))
  var shortened = ShortenedLine(99)
  for part in line.chunks(part_size) {
    shortened.add(part)
    expect shortened.is_short() or expected is :rejected(_)
  }

  expect outcome_of(() => shortened.parse().whole()) == expected
  expected
}

const queries: List<Text> = [
  "POINT u,v 51.5,-0.1 2027-01-07T06Z..2027-01-08T06Z",
  "ROUTE u,v 1,2@2027-01-07T06:30Z 3.5,4@2027-01-07T08Z 5,-6@2027-01-07T09Z 7,8@2027-01-07T11Z",
]

type PartSize = Int where 5 <= it <= 120
type Position = Int where 0 <= it <= 99
type Insertion = spaces | tab | form_feed | zero | earlier_waypoint | byte(u8)
type Insertions = List<(Position, Insertion)> where it.size <= 4

fn Insertion.bytes(self) -> List<u8> {
  match self {
    :spaces => [' ', ' ']
    :tab => ['\t']
    :form_feed => [12]
    :zero => ['0']
    :earlier_waypoint => copy " 0,0@2027-01-07T07Z ".bytes
    :byte(byte) => [byte]
  }
}

fn with_insertions(query: Str, insertions: [(Position, Insertion)]) -> List<u8> {
  var line = copy query.bytes
  for (position, insertion) in insertions {
    at = min("ROUTE ".size + position, line.size)
    line = concat([line[..at], insertion.bytes(), line[at..]])
  }

  line
}

test "however a query is padded, damaged and cut up, it reads as it would whole" (
  insertions: Insertions,
  part_size: PartSize,
) {
  for query in queries {
    _ = read_in_parts(with_insertions(query, insertions), part_size)
  }
}

test "one insertion anywhere in a query reads as it would whole" {
  insertion = each(Insertion.spaces, :tab, :zero, :earlier_waypoint, :byte(0xe9))
  query = each(queries)
  for position in 0..100 {
    for part_size in [1, 45] {
      _ = read_in_parts(with_insertions(query, [(position, insertion)]), part_size)
    }
  }
}

test "a number means the same with any count of zeros" {
  zeros = "0".repeat(each(998, 999, 1001, 1004, 1101, 9000))
  number = each("{zeros}1", "1.{zeros}", "1{zeros}e-999", "0.{zeros}1e999")
  _ = read_in_parts("POINT t 0,{number} 2027-01-07T06Z", 4000)
}

test "the longest valid words are shortened enough" {
  fields = List.filled_by(32, i => "f".repeat(30) + i.zero_pad(2)).join(",")
  number = "+{"0".repeat(9000)}1.{"0".repeat(9000)}e+000"
  waypoints = List.filled_by(4, hour => "{number},{number}@2027-01-07T0{hour}:30Z")
  expect read_in_parts("ROUTE {fields} {waypoints.join("\t \r".repeat(12_000))}", 9000) is :query(_)
}

test "waypoints past the limit are counted, and none is kept" {
  var line = ShortenedLine(1)
  line.add(queries[1])
  early = line.early
  expect early.count == 2 and early.kept_count() == 0 and early.parts.is_empty()
}
