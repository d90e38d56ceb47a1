import ./samples { DrawnStation }

const sample = `
  {
    "lift": 20, "friction": [[0, 0], [100, 8]], "standby": 1, "demands": [50, 120.5],
    "pumps": [
      {"name": "A", "min_flow": 20, "speed": {"min": 60, "max": 105},
       "head": [[0, 60], [250, 10]], "efficiency": [[0, 0], [150, 80], [240, 60]]},
      {"name": "B", "min_flow": 30, "out_of_service": true,
       "head": [[0, 50], [90, 30]], "efficiency": [[10, 40], [90, 70]]}
    ]
  }
  `

test "reads a station and its demands" {
  request = parse(sample)
  expect request.demands == [50.0, 120.5]
  expect request.station.standby == 1 and request.station.outlet_head(100.0) == 28.0

  [a, b] = request.station.pumps else panic("there should be two pumps")
  expect (a.min_flow, a.min_speed, a.max_speed, a.is_out_of_service) == (20.0, 60.0, 105.0, false)
  expect (b.min_flow, b.min_speed, b.max_speed, b.is_out_of_service) == (30.0, 100.0, 100.0, true)
  expect a.name == "A" and a.head.at(250.0) == 10.0 and a.efficiency.at(150.0) == 80.0
}

test "a generated station reads back as it was written" (drawn: DrawnStation) {
  expect parse(drawn.file([7.5, 0.0])) == Request { station: drawn.station(), demands: [7.5, 0.0] }
}

// The message for the sample with one part of it changed.
fn complaint(part: Str, replacement: Str) -> Text {
  _ = parse(sample.replace(part, replacement)) catch e { return e.message }
  "accepted"
}

test "a number has to be in range" {
  reason = "must be 0, or from 0.000001 to 1000000000"
  lift = each("-1", "1e300", "1e-300", `"NaN"`)
  expect complaint(`"lift": 20`, `"lift": ` + lift) == `"lift": ` + reason
  expect complaint("120.5", "-5") == `"demands[1]": ` + reason
}

// It has every field. Only the first point of a curve is marked, since the others depend on it.
const marked = `
  {
    "lift": <20>, "friction": [[<0>, <0>], [100, 8]], "standby": <0>, "demands": [<50>],
    "deadband": <5>, "delay": <1>,
    "pumps": [
      {"name": "A", "min_flow": <20>, "speed": {"min": <60>, "max": <105>},
       "head": [[<0>, <60>], [250, 10]], "efficiency": [[<0>, <5>], [240, 60]]}
    ]
  }
  `

// The message for that file with one of its marked numbers changed.
fn complaint_at(position: Int, number: Str) -> Text {
  var file = ""
  for i, part in marked.split('>').list() {
    (before, usual) = part.cut('<')
    file += before + if i == position { number } else { usual else "" }
  }

  _ = parse(file) catch e { return e.message }
  "accepted"
}

test "no message offers 0 for a number that can't be 0" {
  position = each(0..marked.count("<"))
  message = complaint_at(position, each("-1", "1e-7", "1e30"))
  expect message != "accepted"
  if message.words().any(word => word.trim_suffix(",") == "0") {
    expect complaint_at(position, "0") == "accepted"
  }
}

test "a deadband is optional, and has to be above 0 and in range" {
  with_deadband = `"standby": 1, "deadband": `
  expect parse(sample).deadband is none
  expect parse(sample.replace(`"standby": 1`, with_deadband + "16.02")).deadband == 16.02
  expect complaint(`"standby": 1`, with_deadband + each("0", "-0.0"))
    == `"deadband": must be above 0`
  expect complaint(`"standby": 1`, with_deadband + each("-1", "1e-7", "1000000001"))
    == `"deadband": must be from 0.000001 to 1000000000`
}

test "a delay is optional, and is a whole number from 0 up" {
  with_delay = `"standby": 1, "deadband": 5, "delay": `
  expect parse(sample).delay == 0
  delay = each(0, 2, 5_000_000_000)
  expect parse(sample.replace(`"standby": 1`, "{with_delay}{delay}")).delay == delay

  // It's refused in the same words as such a standby count.
  wrong = each("-1", "1.5", "1e30", `"2"`, "true", "null", "[2]")
  message = complaint(`"standby": 1`, with_delay + wrong)
  expect message.starts_with(`"delay": `)
  expect message == complaint(`"standby": 1`, `"standby": ` + wrong).replace("standby", "delay")
}

test "a delay above 0 needs a deadband" {
  expect complaint(`"standby": 1`, `"standby": 1, "delay": 0`) == "accepted"
  expect complaint(`"standby": 1`, `"standby": 1, "delay": 1` + each("", `, "deadband": null`))
    == "delay is 1, with no deadband"
}

test "a mistake in the JSON is located" {
  expect complaint("20,", "20 20,") == "must be JSON, but has a syntax error at line 2, column 14"
  expect complaint("out_of_service", "out_of_order").ends_with("Did you mean out_of_service?")
}

test "the standby count is required, and can't be more than the pumps in service" {
  expect complaint(`"standby": 1,`, "") == `"standby": is needed`
  expect complaint(`"standby": 1`, `"standby": 2`) == "standby is 2, with only 1 pump in service"
}

test "friction starts from nothing and never falls" {
  expect complaint("[[0, 0], [100, 8]]", each("[]", "[[0, 20], [100, 28]]", "[[50, 9], [100, 8]]"))
    == `"friction": needs a flow above 0, must be 0 at no flow, and can't fall`
}

test "each pump needs a name of its own" {
  expect complaint(`"B"`, `"a"`) == "two pumps are named a"
  expect complaint(`"B"`, each(`" "`, `"B\n"`))
    == `"pumps[1].name": can't be blank or have control characters`
}

test "a pump's limits have to make sense" {
  expect complaint(": 30,", ": 0,") == `"pumps[1].min_flow": must be above 0`
  expect complaint(": 30,", ": 91,") == "the min_flow of B is beyond the end of its curves"
  expect complaint("105", each("59", "1450", "0", "-1", "1e10", `"NaN"`))
    == `"pumps[0].speed": must be in percent, with max from 2 to 200 and min no higher`
}

test "a head curve has to fall as the flow rises" {
  head = "[[0, 50], [90, 30]]"
  expect complaint(head, "[[0, 50], [90, -1]]")
    == `"pumps[1].head[1][1]": must be from 0.000001 to 1000000000`
  expect complaint(head, "[[0, 50]]") == `"pumps[1].head": needs at least two points`
  expect complaint(head, "[[90, 30], [0, 50]]")
    == `"pumps[1].head": must be in order of rising flow`
  expect complaint(head, each("[[0, 50], [90, 50]]", "[[0, 50], [90, 0]]"))
    == `"pumps[1].head": must fall from each point to the next, and stay above 0`
}

test "an efficiency curve is in percent, and overlaps the head curve" {
  curve = "[[10, 40], [90, 70]]"
  expect complaint(
    curve,
    each("[[10, 0.4], [90, 0.7]]", "[[10, 9], [90, 101]]", "[[9, 9], [90, 0]]"),
  ) == `"pumps[1].efficiency": must be in percent, up to 100, and can only be 0 at no flow`
  expect complaint(curve, "[[95, 40], [99, 70]]")
    == "the head and efficiency curves of B have no flows in common"
}
