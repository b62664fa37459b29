import trapwake/scene { Glint, Visit, Weather }

test "a trouble is printed among the triggers, when it begins and when it ends" {
  glints = List.filled_by(5, index => Glint { at: 30s * (index + 1) })
  scene = Scene([Weather { celsius: 10.0, lux: 500.0 }], [Visit { at: 3m }], glints)
  lines = run(scene, Settings {}, 15m).events.map(event => event_line(event, scene))
  expect lines.size == 4 and lines[1].starts_with("00:03:01  fox      daylight")

  // The last false alarm is at 2:33.25, and an idle trap wakes once a second.
  expect lines[0] == "00:02:33  trouble  wary began" and lines[3] == "00:12:34  trouble  wary ended"
}

test "an encounter's summary is printed when it ends" {
  visits = [Visit { at: 20s }, Visit { at: 22s }, Visit { at: 40s, is_from_left: false }]
  scene = Scene([Weather { celsius: 10.0, lux: 500.0 }], visits)
  lines = run(scene, Settings {}, 2m).events.map(event => event_line(event, scene))
  expect lines[3..] == [
    "00:01:41  encounter 1, 00:00:21 to 00:00:41: 3 shot, 0 missed, 3 saved; 2 left to right, 1 right to left, 0 unknown",
  ]
}

test "the summaries that reached the card are counted" {
  scene = Scene([Weather { celsius: 10.0, lux: 500.0 }], [Visit { at: 20s }, Visit { at: 2m }])
  (saves_summaries, saved) = each((true, 2), (false, 0))
  expect summaries_line(run(scene, Settings { saves_summaries }, 4m))
    == "Summaries on the card: {saved} of 2"
}
