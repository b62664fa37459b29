// Runs the whole driver on the simulated board, which panics if a rule of the hardware is broken.
import trapwake {
  Change, Direction, Driver, Evidence, Fate, Miss, MissReason, Receipt, Settings, Shot, Summary,
  SummaryFate, Trigger, Trouble,
}
import trapwake/board { Board }
import trapwake/scene { Scene }
import trapwake/simulator { Hardware, Simulator }

pub data Notice { at: Duration, trouble: Trouble, change: Change }

// A trap, and all that it has reported.
pub data Trial {
  driver: Driver,
  board: Simulator,
  triggers: List<Trigger> = [],
  fates: List<Fate> = [],
  notices: List<Notice> = [],

  // Each of these has the time that it was reported.
  summaries: List<(Duration, Summary)> = [],
  receipts: List<(Duration, Receipt)> = [],
}

pub fn Trial.new(
  take scene: Scene,
  settings: Settings = Settings {},
  hardware: Hardware = Hardware {},
) -> Trial {
  Trial { driver: Driver(settings), board: Simulator(scene, hardware) }
}

// ---- Running it.

pub fn Trial.step(edit self) {
  report = with Board = edit @board { @driver.step() }
  if report.trigger is some(trigger) { @triggers.push(trigger) }
  if report.picture is some(picture) { @fates.push(picture.fate) }
  if report.summary is some(summary) { @summaries.push((@driver.now(), summary)) }
  if report.receipt is some(receipt) { @receipts.push((@driver.now(), receipt)) }
  for trouble in Trouble.all {
    if report.change(trouble) is some(change) {
      @notices.push(Notice { at: @driver.now(), trouble, change })
    }
  }
}

pub fn Trial.run_until(edit self, end: Duration) {
  while @driver.now() < end { @step() }
}

// Steps until this is true of the trial, and returns the time of that wake.
pub fn Trial.run_to(edit self, is_there: fn(Trial) -> Bool) -> Duration {
  deadline = @driver.now() + 1h
  while not is_there(self) {
    expect @driver.now() < deadline
    @step()
  }

  @driver.now()
}

// Returns the time of the last wake before the card was next busy, which is when that write began.
pub fn Trial.run_into_write(edit self) -> Duration {
  before = @driver.account.card
  @run_to(so_far => so_far.driver.account.card > before) - (@driver.account.card - before)
}

// ---- What came of it.

// What's in each picture on the card.
pub fn Trial.subjects(self) -> List<Text> {
  @board.photos.map(photo => photo.subject?.name else "nothing")
}

// The encounter and the place of each picture on the card.
pub fn Trial.places(self) -> List<(Int, Int)> {
  @board.photos.map(photo => (photo.shot.encounter, photo.shot.place))
}

pub fn Trial.misses(self) -> List<MissReason> {
  @triggers.filter_map(trigger => if trigger is :miss(miss) { miss.reason } else { none })
}

// The evidence of each shot and miss.
pub fn Trial.evidence(self) -> List<Evidence> {
  @triggers.map(trigger => match trigger {
    :shot(Shot { evidence, .. }) | :miss(Miss { evidence, .. }) => evidence
  })
}

pub fn Trial.directions(self) -> List<Direction> { @evidence().map(each => each.direction) }

pub fn Trial.reported(self) -> List<Summary> { @summaries.map(((_, summary)) => summary) }

// The one summary that has been reported, and when it was.
pub fn Trial.only_summary(self) -> (Duration, Summary) {
  expect @summaries.size == 1
  @summaries[0]
}

// Each fate, with its summary's number.
pub fn Trial.summary_fates(self) -> List<(Int, SummaryFate)> {
  @receipts.map(((_, receipt)) => (receipt.summary.number, receipt.fate))
}

// When a trouble began and when it ended, if that's all that has been reported.
pub fn Trial.spell(self, trouble: Trouble) -> (Duration, Duration) {
  expect @notices.map(notice => (notice.trouble, notice.change))
    == [(trouble, Change.began), (trouble, Change.ended)]
  (@notices[0].at, @notices[1].at)
}

pub fn is_near(time: Duration, expected: Duration) -> Bool { -100ms < time - expected < 100ms }
