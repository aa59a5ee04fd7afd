// The scoring service, which has a feed for each of a game's scorers.
import json { Json }
import web
import ./feed { Entry }
import ./reconciler { Scorer }

pub type Scoring { api: web.Client, game: Text }

pub fn at(url: Url, game: Str) -> Scoring {
  Scoring { api: web.Client { site: web.site(url), timeout: 5s }, game }
}

data Page is Json { entries: List<Entry> }

// Returns the next few entries, or an empty list if there are none yet.
pub fn Scoring.entries(self, scorer: Scorer, after: Int) -> List<Entry> {
  @api.get_json<Page>("/games/{@game}/feeds/{scorer + 1}?after={after}").entries
}
