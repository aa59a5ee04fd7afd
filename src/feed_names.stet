// The names that the scoring service has for the three feeds that are followed.
import ./agreement { scorer_count }
import ./reconciler { Scorer }

const longest_name = 40

pub type FeedNames { by_scorer: [Text; scorer_count] }
  // No feed speaks for two scorers, or it would be a majority by itself.
  claim every one: Scorer {
    every other: Scorer {
      if one != other { @by_scorer[one] != @by_scorer[other] }
    }
  }

pub table BadList | message: LogLine {
  wrong_count     | "takes three names, with commas between them"
  bad_name        | "takes names of 1 to 40 characters, each an ASCII letter, a digit, - or _"
  repeated_name   | "names a feed twice, which would count one scorer as two"
}

// Reads a list such as "table,baseline,video".
pub fn parse(list: Str) -> FeedNames {
  // It takes just the lists of three different names, and keeps each as it's written, in order.
  spec given = list.bytes.parts(',')
  claim succeeds
    == (given.size == 3
      and every name in given { is_well_formed(name) and given.count_of(name) == 1 })
  claim if succeeds {
    every scorer: Scorer { result.of(scorer).bytes == given[scorer] }
  }

  names = list.split(',').list()
  [a, b, c] = names else fail BadList.wrong_count
  if not names.all(is_name) { fail BadList.bad_name }
  if a == b or a == c or b == c { fail BadList.repeated_name }
  FeedNames { by_scorer: [a, b, c] }
}

spec fn is_well_formed(name: [u8]) -> Bool {
  1 <= name.size <= 40
    and every byte in name { byte is 'a'..='z' | 'A'..='Z' | '0'..='9' | '-' | '_' }
}

fn is_name(text: Str) -> Bool {
  1 <= text.size <= longest_name
    and text.bytes.all(byte => byte.is_letter() or byte.is_digit() or byte is '-' | '_')
}

pub fn FeedNames.of(self, scorer: Scorer) -> Str { @by_scorer[scorer] }
