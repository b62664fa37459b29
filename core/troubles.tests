// Whether false alarms at these seconds leave the trap wary at this time.
fn is_wary_after(seconds: [Int], now: Duration) -> Bool {
  var alarms = FalseAlarms()
  for second in seconds {
    alarms.expire(1s * second)
    alarms.add(1s * second)
  }

  alarms.expire(now)
  alarms.is_wary()
}

test is_wary_after {
  [10, 20, 30, 40], 40s           => false
  [10, 20, 30, 40, 640], 640s     => true
  [10, 20, 30, 40, 641], 641s     => false
  [10, 20, 30, 40, 50, 60], 660s  => true
  [10, 20, 30, 40, 50], 650s      => true
  [10, 20, 30, 40, 50], 650.001s  => false
  [10, 20, 30, 40, 50, 651], 651s => false
}
