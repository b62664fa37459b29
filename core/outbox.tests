import ../board { CameraState, CardState }

const first = Summary { number: 1, first_at: 0s, last_at: 0s, misses: 1, unknown: 1 }
const second = Summary { ..first, number: 2 }

fn status(camera: CameraState, card: CardState = :idle) -> Status {
  Status { signal: 0, camera, card, is_flash_charged: false }
}

fn Outbox.wake(edit self, now: Duration, status: Status, has_turn: Bool = true) -> Receipt? {
  @release(now, status, has_turn, 5s)
}

fn waiting_from(now: Duration) -> Outbox {
  var outbox = Outbox.empty
  expect outbox.offer(first, now) is none
  outbox
}

test "a summary is written once, when the camera is ready and the card isn't busy" {
  var outbox = waiting_from(1s)
  expect outbox.start_write(1s, status(each(CameraState.busy, CameraState.has_picture))) is none
  expect outbox.start_write(2s, status(:ready, :busy)) is none

  // A card that failed its last write is free for the next.
  expect outbox.start_write(3s, status(:ready, each(CardState.idle, CardState.failed))) == first
  expect outbox.start_write(4s, status(:ready)) is none
}

test "a write's fate is what the card says, and its timeout is apart from the wait's" {
  (card, fate) = each(
    (CardState.idle, SummaryFate.saved),
    (CardState.failed, SummaryFate.card_failed),
    (CardState.busy, SummaryFate.card_stuck),
  )

  var outbox = waiting_from(1s)
  _ = outbox.start_write(5s, status(:ready))
  expect outbox.wake(10s, status(:busy, :busy)) is none
  expect outbox.wake(10_001ms, status(:busy, card)) == Receipt { summary: first, fate }
  expect outbox is :empty
}

test "a wait that runs out is the card's fault if that's busy, and otherwise the camera's" {
  (stuck, fate) = each(
    (status(:busy), SummaryFate.camera_stuck),
    (status(:busy, :busy), SummaryFate.card_stuck),
    (status(:ready, :busy), SummaryFate.card_stuck),
  )

  var outbox = waiting_from(1s)
  expect outbox.wake(6s, stuck) is none
  expect outbox.wake(6001ms, stuck) == Receipt { summary: first, fate } and outbox is :empty
}

test "the wait starts again if the summary hasn't had its turn, or the hardware is ready" {
  (camera, has_turn) = each((CameraState.busy, false), (CameraState.ready, true))
  var outbox = waiting_from(1s)
  expect outbox.wake(60s, status(camera), has_turn) is none
  expect outbox.wake(65s, status(:busy)) is none
  expect outbox.wake(65_001ms, status(:busy))?.fate == :camera_stuck
}

test "a second summary is skipped, and leaves the first as it was" {
  var outbox = waiting_from(1s)
  if each(false, true) { _ = outbox.start_write(2s, status(:ready)) }
  before = outbox
  expect outbox.offer(second, 3s) == Receipt { summary: second, fate: :skipped }
  expect outbox == before
}
