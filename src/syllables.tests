import ./shorthand { notes }

test "a phrase that begins with no words is marked with the last syllable" {
  expect marked(notes("C4:1:Ky D4:1:ri E4 rest rest F4 G4 rest A4 rest B4:1:e"))
    == notes("C4:1:Ky D4:1:ri E4 rest rest F4:1::ri G4 rest A4:1::ri rest B4:1:e")
}

test "a syllable is held over a breath as it is over a rest" {
  expect marked(notes("C4:1:Ky' D4 E4' rest F4' G4:1:ri"))
    == notes("C4:1:Ky' D4:1::Ky E4' rest F4:1::Ky' G4:1:ri")
}

test "music before the first words has no syllable to carry on" {
  hummed = notes("rest C4 rest D4 E4:1:A")
  expect marked(hummed) == hummed
}

test "an old mark is worked out again" {
  expect marked(notes("C4:1:Ho rest:1::A D4:1::A E4:1::A rest F4:1:ly:A"))
    == notes("C4:1:Ho rest D4:1::Ho E4 rest F4:1:ly")
}
