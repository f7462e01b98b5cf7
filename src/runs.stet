// Gathers a toy's phrases into the runs that the report and the chart show.
import ./diary { Span, SungPhrase }
import ./song { Songbook }
import ./voice { Cue }

// Phrases that are closer together than this were sung without a break.
const breath_ms = 200

// One or more phrases of one part, which a toy sang in the tune's order, without a break.
pub type Run { pub readonly phrases: [SungPhrase] }

pub fn Run.first(self) -> SungPhrase { @phrases[0] }
pub fn Run.last(self) -> SungPhrase { @phrases[@phrases.size - 1] }
pub fn Run.span(self) -> Span { Span { from: @first().span.from, to: @last().span.to } }

pub fn find(phrases: [SungPhrase], book: Songbook) -> List<Run> {
  // Each phrase is in exactly one run, and they stay in order.
  claim result.flat_map(run => run.phrases) == phrases

  // A run is told by its ends, so it mustn't hide a cut-off phrase, or a change of song or part.
  claim every run in result { is_unbroken(run.phrases) }

  var found = List<Run>(), start = 0
  for end in 1..=phrases.size {
    invariant found.flat_map(run => run.phrases) == phrases[..start]

    if end < phrases.size and follows(phrases[end - 1], phrases[end], book) { continue }
    found.push(Run { phrases: phrases[start..end] })
    start = end
  }

  found
}

spec fn is_unbroken(phrases: [SungPhrase]) -> Bool {
  phrases.size > 0 and every at in 1..phrases.size {
    phrases[at - 1].is_finished
      and phrases[at].cue.track == phrases[0].cue.track
      and phrases[at].cue.part == phrases[0].cue.part
  }
}

fn follows(last: SungPhrase, next: SungPhrase, book: Songbook) -> Bool {
  phrase_count = book.tracks[last.cue.track].song.phrases.size
  last.is_finished
    and next.cue == Cue { ..last.cue, phrase: u16((last.cue.phrase + 1) % phrase_count) }
    and next.span.from - last.span.to < breath_ms
}
