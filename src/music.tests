import ./shorthand { notes, pitch, range }

test "pitches have their MIDI numbers" {
  scale = ["C4", "D4", "E4", "F4", "G4", "A4", "B4", "C5"]
  expect scale.map(name => pitch(name).height()) == [60, 62, 64, 65, 67, 69, 71, 72]

  // An accidental can carry a note across the line between two octaves.
  altered = ["Cb4", "B#3", "Bb2", "Bbb2", "F##3"]
  expect altered.map(name => pitch(name).height()) == [59, 60, 46, 45, 55]
}

test "anything else isn't a pitch" {
  expect Pitch.read(each("", "C", "4", "H4", "c4", "C9", "C44", "C-1", "C#b4", "C♯4", "C4 "))
    is none
}

test "what's written reads back" (sound: Sound, beats: Beats) {
  expect Sound.read("{sound}") == sound and Beats.read("{beats}") == beats
}

test "a length is the same however it's written" {
  expect Beats.read(each("1.5", "1.50", "3/2", "6/4")) == Beats { ticks: 30_240 }
}

test "a length that's out of range, inexact or malformed is refused" {
  expect Beats.read(each("0", "-1", "1/128", "1001", "99999999999999999999", "0.333", "1/11"))
    is none
  expect Beats.read(each("", ".", "1/0", "1/", "/2", "1/2/3", "1.2.3", "0.0000000000000000000001"))
    is none
}

// Every text of up to this many of these characters.
fn spellings(characters: Str, longest: Size) -> List<Text> {
  if longest == 0 { return [""] }
  shorter = spellings(characters, longest - 1)
  [""] + shorter.flat_map(text => characters.chars.map(c => "{text}{c}"))
}

// What a whole number, a decimal or a fraction stands for. Any other text stands for nothing.
fn number_in(text: Str) -> F64? {
  var shape = text.bytes.map(c => if c.is_digit() { u8('n') } else { c })
  shape.dedup()
  match try shape.utf8() {
    "n" | "n.n" => text.to_float()
    ".n" => "0{text}".to_float()
    "n/n" => (try text.cut('/').0.to_float()) / (try (try text.cut('/').1).to_float())
    else => none
  }
}

test "a length is read only if all of it is a number, and is then that number" {
  for text in spellings("0125./ -+e", 5) {
    ticks = (number_in(text) else 0.0) * 20_160.0
    is_length = 315.0 <= ticks <= 20_160_000.0 and (ticks - ticks.round()).abs() < 0.000_001
    expected = if is_length { ticks.round().to_int() } else { none }
    expect (text, Beats.read(text).map(beats => Int(beats.ticks))) == (text, expected)
  }
}

test "any text is read or refused without a panic" (text: Text) {
  _ = (Sound.read(text), Beats.read(text))
}

test "triplets add up to exactly a beat" {
  expect milliseconds(total_ticks(notes("C4:1/3 D4:1/3 rest:1/3")), 120) == 500
}

test "a range includes its ends, however they're spelled" {
  alto = range("G3", "Eb5")
  expect alto.has_all(notes("G3 rest D#5 Eb5"))
  expect not alto.has_all(notes("C4 Gb3")) and not alto.has_all(notes("E5 C4"))
}

test "a typed note is read from JSON" {
  sung = json.decode<TypedNote>(`{"pitch":"F#4","beats":1.5,"words":"A"}`)
  rest = json.decode<TypedNote>(`{"pitch":"rest","beats":"1/3"}`)
  expect sung.to_note(0) == notes("F#4:3/2:A")[0] and rest.to_note(0) == notes("rest:1/3")[0]
  expect json.try_decode<TypedNote>(`{"pitch":"rest","beats":1,"words":"A"}`) is none
  expect json.try_decode<TypedNote>(`{"beats":1}`) is none
}
