// Drawn games that a signal cuts short, compared with the model.
import random { Rng }
import server/scenarios {
  Behavior, HostProcess, PeerResponse, Peers, becomes_true, checkpoint, set_peer, set_peer_behavior,
  start_command, wait,
}
import ../fakes { Services }
import ../feed { Event }
import ../main { with_services }
import ../model { Heard, Model }
import ../samples { basket_in, draw_move }
import ./helpers { as_posts, reported, reports_doubt, stop, unreadable_event }

with scenarios
with Peers = Services {}

// Steps come every 2 s and a feed is read within 0.5 s. With a hold of 4.75 s, no deadline falls
// at a step or in the grace period, so the model can tell just what was due.
const step_time = 2s
const drawn_hold = 4.75s

fn start_drawn_worker() -> HostProcess { start_command("final --hold {drawn_hold} --grace 400ms") }

fn draw_scoreboard(edit rng: Rng) {
  responses: [PeerResponse] = [:ok, :ok, :down, :status(503), :stall, :late(0s)]
  set_peer("scoreboard", responses[rng.below(responses.size)], optional: true)
}

fn log_move(edit rng: Rng, edit model: Model) {
  (speakers, events) = draw_move(edit rng)
  log_events(edit model, speakers, events)
}

fn log_events(edit model: Model, speakers: [Int], events: [Event]) {
  Peers.log(speakers.map(speaker => speaker + 1), events)
  for speaker in speakers {
    model.feeds[speaker].append(events.map(event => Heard { event, at: Clock.monotonic() }))
  }
}

// The worker has time to act on each move.
fn play_moves(edit rng: Rng, edit model: Model, count: Int) {
  for _ in 0..count {
    log_move(edit rng, edit model)
    wait(1s)
  }
}

fn has_read_scoreboard(worker: HostProcess) -> Bool { worker.stderr().contains("scoreboard: read") }

fn reported_possessions(worker: HostProcess, label: Str) -> List<Int> {
  reported(worker, "{label}: possession ").map(number => number.to_int() else panic("{number}"))
}

// `model` has the feeds' entries. Unless `has_caught_up`, some feeds may have been behind.
fn expect_whole_report(worker: HostProcess, take model: Model, has_caught_up: Bool) {
  now = Clock.monotonic()
  exit_code = stop(worker)
  expect exit_code == if reports_doubt(worker.stdout()) { 1 } else { 0 }
  expect reported(worker, "unknown: ").is_empty() == has_read_scoreboard(worker)
  if not has_read_scoreboard(worker) { return }

  // The scoreboard takes each reported post, and checks its numbers. Only the first may be a
  // repeat.
  for body in reported(worker, "unconfirmed: ") { expect Peers.resend(body) is 200 | 201 }
  model.posts = as_posts(Peers.posts)
  unsent = reported(worker, "unsent: ")
  for body in unsent { expect Peers.resend(body) == 201 }

  uncorrected = reported_possessions(worker, "uncorrected")
  if has_caught_up {
    expect as_posts(unsent) == model.post_all(now)
    expect uncorrected == []
  } else {
    model.posts.append(as_posts(unsent))
    expect model.post_all(now)
      .all(post => post.correction is not none and uncorrected.has(post.possession))
  }

  expect reported_possessions(worker, "held") == model.unpublished()
  expect reported(worker, "unread: ") == []
}

test "what's stored and what's reported are together all that was due" (seed: u64) {
  with_services(() => {
    var rng = random.new(seed), worker = start_drawn_worker(), has_caught_up = false
    var model = Model { hold: drawn_hold, read_at: Clock.monotonic() }
    for _ in 0..=rng.below(12) {
      if rng.below(3) == 0 { draw_scoreboard(edit rng) }
      if rng.below(6) == 0 {
        worker.signal(:kill)
        worker = start_drawn_worker()
        for edit feed in model.feeds {
          for edit heard in feed { heard.at = Clock.monotonic() }
        }
      }

      for _ in 0..rng.below(4) { log_move(edit rng, edit model) }

      wait(step_time / 2)
      has_caught_up = has_read_scoreboard(worker)
      wait(step_time / 2)
    }

    // These come after the worker's last ordinary poll.
    for _ in 0..rng.below(6) { log_move(edit rng, edit model) }

    if rng.below(2) == 0 { draw_scoreboard(edit rng) }
    expect_whole_report(worker, model, has_caught_up)
  })
}

// Returns when an attempt at a post has just ended, and the next is over a second away. One that a
// shutdown cut short would be in doubt, and not turned away.
fn wait_for_long_backoff(refusal: Behavior) {
  wait(3s)
  set_peer("scoreboard", :status(429))  // A connection that's refused can't be seen from here.
  since = checkpoint()
  expect becomes_true(4s, () => not since.outgoing_calls("PUT").is_empty())
  wait(10ms)
  set_peer_behavior("scoreboard", refusal)
}

test "a post that's turned away leaves no mark on what's stored or reported" (seed: u64) {
  with_services(() => {
    var rng = random.new(seed), model = Model { hold: 1h, read_at: Clock.monotonic() }
    worker = start_command("final --hold 1h --grace 400ms")
    play_moves(edit rng, edit model, count: 4)
    model.posts = as_posts(Peers.posts)

    refusals = [
      Behavior { response: :down },
      Behavior { response: :status(429) },
      Behavior { response: :status(503), headers: [("Retry-After", "1")] },
    ]
    refusal = refusals[rng.below(refusals.size)]
    set_peer_behavior("scoreboard", refusal, optional: true)
    play_moves(edit rng, edit model, count: 8)
    due = model.post_all(Clock.monotonic())
    if rng.below(2) == 0 {
      set_peer("scoreboard", :ok)
      wait(5s)
      expect as_posts(Peers.posts) == model.posts
    } else {
      if not due.is_empty() { wait_for_long_backoff(refusal) }
      expect stop(worker) == if due.is_empty() { 0 } else { 1 }
      expect as_posts(reported(worker, "unsent: ")) == due
      expect reported(worker, "unconfirmed: ") == []
    }
  })
}

// Each of these feeds gets an entry that can't be read, and the model keeps only what came before.
fn break_feeds(edit rng: Rng, edit model: Model, feeds: [Int]) {
  for feed in feeds { Peers.log_raw(feed, unreadable_event) }
  readable = model.feeds.map(entries => entries.size)
  for _ in 0..rng.below(4) { log_move(edit rng, edit model) }
  for feed in feeds { model.feeds[feed - 1].truncate(readable[feed - 1]) }
}

test "a stop is a success only if every feed was read and nothing is uncorrected" (seed: u64) {
  with_services(() => {
    var rng = random.new(seed), model = Model { hold: 1h, read_at: Clock.monotonic() }
    var worker = start_command("final --hold 1h --grace 400ms")
    log_events(edit model, [0, 1], basket_in(1))
    wait(1s)
    play_moves(edit rng, edit model, count: 3)
    is_restarted = rng.below(3) > 0
    if is_restarted { worker.signal(:kill) }
    for _ in 0..rng.below(6) { log_move(edit rng, edit model) }
    broken = [1, 2, 3].filter(_ => rng.below(3) == 0)
    break_feeds(edit rng, edit model, broken)
    if is_restarted {
      model.posts = as_posts(Peers.posts)
      model.read_scoreboard(Clock.monotonic())
      for scorer in 0..3 { model.is_behind[scorer] = broken.has(scorer + 1) }
      worker = start_command("final --hold 1h --grace 400ms")
      wait(1s)
    }

    expect stop(worker) == if broken.is_empty() { 0 } else { 1 }
    model.posts = as_posts(Peers.posts)
    expect model.post_all(Clock.monotonic()) == []
    expect worker.stdout().lines().map(line => "{line}")
      == broken.map(feed => "unread: feed {feed}")
        + model.uncorrected().map(possession => "uncorrected: possession {possession}")
        + model.unpublished().map(possession => "held: possession {possession}")
  })
}
