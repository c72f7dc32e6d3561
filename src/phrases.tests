import ./shorthand { notes }

fn cuts(written: Str) -> List<(Int, Int)> {
  phrases(notes(written)).map(span => (Int(span.from), Int(span.to)))
}

expect cuts("") == [] and cuts("rest rest") == []
expect cuts("C4 D4 E4") == [(0, 3)]
expect cuts("rest C4 D4 rest rest E4 rest") == [(1, 3), (5, 6)]
expect cuts("C4 D4' E4' F4") == [(0, 2), (2, 3), (3, 4)]
expect cuts("C4' rest D4'") == [(0, 1), (2, 3)]

test "phrases are the same only if their pitches, rhythms and words all are" {
  var set = PhraseSet()
  add_phrases(edit set, notes("C4:1:A D4:2:men rest C4:1:A D4:4/2:men"))
  expect set.size == 1

  add_phrases(edit set, notes(each("C5:1:A D4:2:men", "C4:2:A D4:1:men", "C4:1:Ho D4:2:ly")))
  expect set.size == 2
}

test "a phrase is the same however it ends, but a breath in the middle makes two others" {
  var set = PhraseSet()
  add_phrases(edit set, notes("C4 D4' C4 D4 rest C4 D4' rest C4 D4"))
  expect set.keys() == [notes("C4 D4")]

  add_phrases(edit set, notes("C4' D4"))
  expect set.keys() == [notes("C4 D4"), notes("C4"), notes("D4")]
}
