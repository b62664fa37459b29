import trapwake/scene { Glint, Visit, Weather }

test "a trouble is printed among the triggers, when it begins and when it ends" {
  glints = List.filled_by(5, index => Glint { at: 30s * (index + 1) })
  scene = Scene([Weather { celsius: 10.0, lux: 500.0 }], [Visit { at: 3m }], glints)
  lines = run(scene, Settings {}, 15m).events.map(event => event_line(event, scene))
  expect lines.size == 3 and lines[1].starts_with("00:03:01  fox      daylight")

  // The last false alarm is at 2:33.25, and an idle trap wakes once a second.
  expect lines[0] == "00:02:33  trouble  wary began" and lines[2] == "00:12:34  trouble  wary ended"
}
