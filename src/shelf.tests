import ./air { Sight, link }
import ./diary { SungPhrase }
import ./pitch { Range }
import ./plan { ClockError, Move }
import ./samples { any_note, book_of, round }
import ./song { Octave }

type Layout = open | row | star

fn Layout.sight(self, toys: Int) -> Sight {
  var sight: Sight = [0; 16]
  for toy in 1..toys {
    for other in 0..toy {
      if self == :open or other == (if self == :row { toy - 1 } else { 0 }) {
        link(edit sight, [u8(toy), u8(other)])
      }
    }
  }

  sight
}

// Everyone is there from the start, and the round outlasts the show.
fn plan_for(voices: [Range], layout: Layout, octaves: [Octave], end: Ms) -> Plan {
  Plan {
    book: book_of([round(octaves, times: 100)]),
    creatures: voices.map(range => Creature { name: "toy", range }),
    sight: layout.sight(voices.size),
    moves: List.filled_by(voices.size, at => Move { at: 0, action: :add, place: u8(at) }),
    end,
  }
}

fn Diary.phrase_at(self, ms: Int) -> SungPhrase? {
  @phrases.first_where(phrase => phrase.span.from <= ms < phrase.span.to)
}

fn leaders(diaries: [Diary], ms: Int) -> Int {
  diaries.count(diary => diary.reigns.any(reign => reign.from <= ms < reign.to))
}

// Returns the phrases that everyone sang together at about this time.
fn chord(diaries: [Diary], ms: Int) -> List<SungPhrase> {
  first = diaries.filter_map(diary => diary.phrase_at(ms)).first() else return []
  diaries.filter_map(diary => diary.phrase_at(first.span.from + 500))
}

fn spread_ms(chord: [SungPhrase]) -> Int {
  starts = chord.map(phrase => phrase.span.from)
  (starts.max() else 0) - (starts.min() else 0)
}

// Whether each part is as many phrases behind the first as it should be.
fn is_in_canon(chord: [SungPhrase]) -> Bool {
  Set.of(chord.map(phrase => (phrase.cue.phrase + phrase.cue.part) % 3)).size == 1
}

fn parts_in(chord: [SungPhrase]) -> Int { Set.of(chord.map(phrase => phrase.cue.part)).size }

test "four toys elect a leader, and sing a round in four parts" (seed: u8, layout: Layout) {
  diaries = perform(plan_for([any_note; 4], layout, [0, 0, 0, 0], 20_000), seed)
  sung = chord(diaries, 18_000)
  expect leaders(diaries, 18_000) == 1
  expect parts_in(sung) == 4 and is_in_canon(sung) and spread_ms(sung) <= 8
}

test "toys that can't see each other drift apart, and those that can don't" {
  can_see = each(false, true)
  var plan = plan_for([any_note; 2], :open, [0], 100_000)
  plan.creatures[0].clock = 10_000
  plan.creatures[1].clock = -10_000
  if not can_see { plan.sight = [0; 16] }
  lengths = perform(plan, 1).map(diary => diary.phrases[90].span.from - diary.phrases[10].span.from)
  expect (lengths[0] - lengths[1]).abs() / 10 == if can_see { 0 } else { 160 }
}
