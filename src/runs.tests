import ./samples { book_of, round, unison }

fn sung(from: Int, part: u8, phrase: u16) -> SungPhrase {
  cue = Cue { track: 0, part, phrase }
  SungPhrase { span: Span { from, to: from + 1000 }, cue, is_finished: true }
}

test "a run ends at a gap, a change of part or a jump in the tune" {
  book = book_of([round([unison, unison])])
  expect find([], book).is_empty()

  unbroken = [sung(0, 0, 1), sung(1003, 0, 2), sung(2003, 0, 0)]
  expect find(unbroken, book) == [Run { phrases: unbroken }]
  expect find(unbroken, book)[0].span() == Span { from: 0, to: 3003 }

  broken = [sung(0, 0, 0), each(sung(2000, 0, 1), sung(1000, 1, 1), sung(1000, 0, 2))]
  expect find(broken, book) == [Run { phrases: broken[..1] }, Run { phrases: broken[1..] }]
}
