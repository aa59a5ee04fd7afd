// Runs the real main against the fake services, on a simulated network and clock. The tests here
// are of the command line, and scenes/ has a file for each other subject.
import random
import shlex
import web
import server/scenarios { Peers, checkpoint, peer_address, run_command, start_command }
import ./fakes { Services }
import ./samples { basket_in }
import ./scenes/helpers { start_brisk_worker }

with scenarios
with Peers = Services {}

pub fn with_services(scene: fn()) {
  variables: [Str] = [
    "SCORING_URL={peer_address("scoring")}",
    "SCOREBOARD_URL={peer_address("scoreboard")}",
  ]
  scenarios.run(main, autostart: false, settings: variables, scene)
}

// ## The command line

test "a bad command line or setting exits with 2" {
  with_services(() => {
    expect run_command(each("", "..", "final --hold 0s", "SCORING_URL=nonsense final")).exit_code
      == 2
  })
}

test "a game id that can't go in a URL exits with 2 at once, and says why" {
  with_services(() => {
    since = checkpoint()
    worker = start_command(each("%2e%2e", "%2E"))
    expect worker.wait_for_exit(100ms) == 2 and worker.stdout() == ""
    expect worker.stderr().contains("can't go in a URL") and since.outgoing_calls("").is_empty()
  })
}

test "a game id with a percent sign is followed" {
  with_services(() => {
    since = checkpoint()
    worker = start_command("50%")
    expect worker.wait_for_exit(1s) is none
    expect not since.outgoing_calls("GET /games/50%25/feeds/1").is_empty()
    expect not since.outgoing_calls("GET /games/50%25/posts").is_empty()
  })
}

// Asks the HTTP client itself, by trying a call.
fn can_be_called(game: Str) -> Bool {
  api = web.Client { site: web.site("https://scoring.example") }
  with Http = web.FakeHttp { replies: [web.reply(200)] } {
    api.send("/games/{game}/posts", web.Request {}) is :response(_)
  }
}

const id_parts = [
  ".",
  "..",
  "%",
  "%2e",
  "%2E",
  "%25",
  "2e",
  "%2f",
  "%5c",
  "%00",
  "%C0",
  `\`,
  ";",
  "#",
  "?",
  " ",
  "\t",
  "é",
  "~~",
  "a",
]

test "a game id is refused just when no call can be made with it" (seed: u64) {
  var rng = random.new(seed)
  game = List.filled_by(1 + rng.below(4), _ => id_parts[rng.below(id_parts.size)]).join("")
  is_usable = can_be_called(game)
  with_services(() => {
    since = checkpoint()
    worker = start_command(shlex.join([game]))
    expect worker.wait_for_exit(100ms) == if is_usable { none } else { 2 }
    expect since.outgoing_calls("").is_empty() == not is_usable
  })
}

fn expect_refused(feeds: Str) {
  since = checkpoint()
  worker = start_brisk_worker(feeds)
  expect worker.wait_for_exit(100ms) == 2 and worker.stdout() == ""
  expect worker.stderr().contains("--feeds") and since.outgoing_calls("").is_empty()
}

test "a bad list of feeds exits with 2 before any call" {
  with_services(() => {
    for feeds in ["a,b", "a,b,c,d", "a,,c", "a,b,c,", "a, b,c", "a,b,..", "a,b,c/d", "a,b,é", ""] {
      expect_refused(feeds)
    }

    expect_refused("a,b," + "x".repeat(41))
  })
}

test "one scorer can't be made a majority by naming their feed twice" {
  with_services(() => {
    Peers.log_named(["table"], basket_in(1))
    expect_refused(each("table,table,video", "table,video,table", "video,table,table"))
  })
}

test "the help describes --feeds" {
  with_services(() => {
    help = run_command("--help")
    expect help.exit_code == 0
    expect help.stdout.contains("--feeds A,B,C") and help.stdout.contains("1,2,3")
  })
}
