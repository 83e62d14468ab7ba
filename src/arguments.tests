test "a run is named by its model and the hour of its issue" {
  expect run_id("fine_2@1970-01-01T06Z") == RunId { model: "fine_2", issued: 6 }
  expect run_id(each("fine", "@1970-01-01T06Z", "Fine@1970-01-01T06Z", "fine@6")) is none
}

test "fields are distinct names" {
  expect fields("temp,rain") is some(names) and names == ["temp", "rain"]
  expect fields(List.filled_by(32, i => "f{i}").join(","))?.size == 32
  expect fields(List.filled_by(33, i => "f{i}").join(",")) is none
  expect fields(each("", "temp,", "temp,rain,temp", "a=b", "x".repeat(33))) is none
}

test "leads are ranges that keep rising" {
  expect leads("0..2,6..12/3,24") is some(all) and all == [0, 1, 2, 6, 9, 12, 24]
  expect leads("1..512") is some(most) and most.size == 512
  expect leads(each("", "3..1", "0..4/3", "0..4/0", "0..3,3", "6,3", "-1", "10000", "0..512"))
    is none
}

test "a grid's ranges end on a point, and stay on the globe" {
  expect grid_of("50..52/0.5", "-2..1")?.point_count() == 20
  expect grid_of("-90..90/0.25", "0..359.75/0.25")?.point_count() == 1_038_240
  expect grid_of(each("52..50", "50..52/0.3", "50..91", "50..52/0", "0.0000001"), "0..1") is none
  expect grid_of("0..1", each("-181..0", "0..361", "-180..181", "")) is none
  expect grid_of("-90..90/0.1", "0..359.9/0.1") is none
}

test "a place is on the globe" {
  expect place("-90,359.5")?.text() == "-90,-0.5"
  expect place(each("", "50", "50,", "90.000001,0", "0,-181", "0,0,0")) is none
}

test "a period doesn't end before it starts" {
  expect period("1970-01-01T01Z..1970-01-01T01Z") == (1, 1)
  expect period(each("1970-01-01T02Z..1970-01-01T01Z", "1970-01-01T02Z..", "1970-01-01T02:30Z"))
    is none
}

test "each waypoint is later than the one before" {
  start = "0,0@1970-01-01T01Z"
  expect route("{start} 1,1@1970-01-01T01:01Z")?.size == 2
  expect route("") is none
  expect route("{start} {each("1,1@1970-01-01T01:00Z", "1,1@1970-01-01T00:59Z", "1,1")}") is none
  expect route("{start} 1,1@9999-12-31T23:01Z") is none
}

test "a choice has terms, exclusions and a latest issue, in any order" {
  run = RunId { model: "ukv", issued: 3 }
  expect choice("-icon ukv+3..36 asof=1970-01-01T06Z *  -{run.text()} {run.text()}+0..9999 asof")
    == Choice {
      terms: [
        Term { selector: :model("ukv"), window: Window { first: 3, last: 36 } },
        Term { selector: :every_run, window: none },
        Term { selector: :run(run), window: Window { first: 0, last: 9999 } },
        Term { selector: :model("asof"), window: none },
      ],
      excluded: [:model("icon"), :run(run)],
      as_of: 6,
    }
}

test "a choice with no term means every run" {
  expect choice(each("", " ", "*")) == choices.everything
  expect choice(each("-ukv", "asof=1970-01-01T06Z"))?.terms == choices.everything.terms
}

test "a choice has sixteen words at most, of whatever kinds, and one asof" {
  word = each("ukv ", "-ukv ")
  expect choice(word.repeat(16)) is not none
  expect choice(word.repeat(16) + each("ukv", "-ukv", "asof=1970-01-01T06Z")) is none
  expect choice("asof=1970-01-01T06Z {word}asof=1970-01-01T06Z") is none
}

test "a window has two leads in order, and only a term has one" {
  expect choice("ukv+{each("", "3", "3..", "..3", "5..4", "-1..3", "0..10000", "0..6/3", "0..+3")}")
    is none
  expect choice("{each("", "-ukv", "asof=1970-01-01T06Z", "ukv+0..3")}+0..3") is none
}

test "each word of a choice names one model, one run or one hour" {
  expect choice(each("UKV", "ukv,glob", "uk*", "x".repeat(33), "-", "-*", "--ukv")) is none
  expect choice(each("ukv@", "ukv@2027-02-30T00Z", "*@1970-01-01T06Z", "asof=", "asof=6")) is none
}
