// The scoring service, which has a feed for each of a game's scorers.
import error
import json { Json }
import web
import ./client
import ./feed { Entry }
import ./feed_names { FeedNames }
import ./pace { Pace }
import ./reconciler { Scorer }

pub type Scoring { api: web.Client, game: Text, pub readonly names: FeedNames }

pub fn at(url: Url, game: Str, take names: FeedNames) -> Scoring {
  Scoring { api: client.at(url), game, names }
}

data Page is Json { entries: List<json.RawJson> }

fn page_path(game: Str, name: Str, after: Int) -> Url { "/games/{game}/feeds/{name}?after={after}" }

// Returns the next few entries, or an empty list if there are none yet. It stops short of an entry
// that can't be read, and fails if that's the next one.
pub fn Scoring.entries(self, scorer: Scorer, after: Int, edit pace: Pace) -> List<Entry> {
  // It only asks for the feed that has this scorer's name.
  claim before web.Client.send(_, path, _) { path == page_path(@game, @names.of(scorer), after) }

  claim never uses network except [web.Client.send]

  page = client.get_page<Page>(@api, page_path(@game, @names.of(scorer), after), edit pace)
  var entries = List<Entry>()
  for raw in page.entries {
    entry = raw.decode<Entry>() catch e {
      if entries.is_empty() {
        fail error.other("the entry after number {after} can't be read: {e}")
      }

      break
    }

    entries.push(entry)
  }

  entries
}
