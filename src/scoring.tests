import web
import ./feed { Event }

const unreadable_events = [
  `null`,
  `{"type":"timeout"}`,
  `{"type":"end","possession":1000}`,
  `{"type":"retraction","entry":0}`,
  `{"type":"play","possession":1,"play":{"position":1,"team":"home","player":"7","action":"dunk"}}`,
]

// Each kind of fault is tried at each place, so a long page would be slow.
type FewEvents = List<Event> where it.size <= 6

// Reads a page of these entries from a fake service.
fn read_page(entries: [Text]) -> List<Entry> {
  body = json.object().raw_list("entries", entries).finish()
  var pace = Pace.new()
  with Http = web.FakeHttp { replies: [web.reply(200, body)] } {
    at("https://scoring.example", "final", feed_names.parse("1,2,3"))
      .entries(0, after: 0, edit pace)
  }
}

test "a page gives just the entries before its first unreadable one" (events: FewEvents) {
  var entries = List<Entry>()
  for index, event in events { entries.push(Entry { number: index + 1, event }) }
  var page = entries.map(entry => json.encode(entry))
  expect read_page(page) == entries
  if entries.is_empty() { return }

  bad = each(0..entries.size)
  page[bad] = `{"number":` + "{bad + 1}" + `,"event":` + each(unreadable_events) + `}`
  if bad == 0 {
    // An empty list would be taken for the end of the feed.
    expect read_page(page) fails _
  } else {
    expect read_page(page) == entries[..bad]
  }
}
