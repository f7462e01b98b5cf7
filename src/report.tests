import ./samples { book_of, round }

fn sung(from: Int, part: u8, phrase: u16) -> SungPhrase {
  cue = Cue { track: 0, part, phrase }
  SungPhrase { span: Span { from, to: from + 1000 }, cue, is_finished: true }
}

test "a run ends at a gap, a change of part or a jump in the tune" {
  book = book_of([round([0, 0])])
  expect runs([], book) == []
  expect runs([sung(0, 0, 1), sung(1003, 0, 2), sung(2003, 0, 0)], book) == [(0, 3)]
  second = each(sung(2000, 0, 1), sung(1000, 1, 1), sung(1000, 0, 2))
  expect runs([sung(0, 0, 0), second], book) == [(0, 1), (1, 2)]
}
