// Syllables that carry on over a rest, and extender marks.
import server/scenarios
import ../shorthand { part_body, part_with_words }
import ./choir {
  accept, add_piece, ask, ask_and_get, finish_track, log_in, put_part, volunteer, with_server,
}

with scenarios

test "a run that carries one syllable on after a rest doesn't share a take with another's" {
  with_server(() => {
    (director, ann) = (log_in("director"), volunteer("ann", "C4", "C5"))
    music = "C4:1:Glo rest E4 F4 rest:8 D4:1:A rest E4 F4 rest:8 G4:1:Glo rest E4 F4"
    alto = put_part(director, add_piece(director, "Hymn"), "alto", music)
    for reference in ["glo.wav", "a.wav", "high.wav"] {
      expect accept(director, "/passages/{ask(ann).text_at("id")}", reference).status() == 200
    }

    list = ann.get("{alto}/edit-list")
    expect [1, 3, 5].map(run => list.text_at("clips.{run}.reference"))
      == ["glo.wav", "a.wav", "glo.wav"]
  })
}

test "a passage that begins part way through a syllable says which it is" {
  with_server(() => {
    (director, ann) = (log_in("director"), volunteer("ann", "C4", "C5"))
    _ = put_part(director, add_piece(director, "Hymn"), "alto", "G5:1:Glo rest E4 F4 G4:1:ri")
    _ = ask_and_get(ann, "E4:1::Glo F4 G4:1:ri")
  })
}

test "correcting a syllable asks again for the run that carries it on" {
  with_server(() => {
    (director, ann) = (log_in("director"), volunteer("ann", "C4", "C5"))
    alto = put_part(director, add_piece(director, "Hymn"), "alto", "G5:1:Glo rest E4")
    _ = ask_and_get(ann, "E4:1::Glo")

    // She edits the part as it was shown to her, and changes only the words.
    shown = director.get(alto).body
    corrected = director.put(alto, shown.replace(`"words":"Glo"`, `"words":"A"`))
    expect corrected.int_at("withdrawn.size") == 1
    _ = ask_and_get(ann, "E4:1::A")
  })
}

test "runs that are written with extender marks each keep their own syllable" {
  with_server(() => {
    (director, ann) = (log_in("director"), volunteer("ann", "C3", "C6"))
    music = "C4:1:Glo rest E4:1:_ F4:1:_ rest D4:1:A rest E4:1:_ F4:1:_"
    alto = put_part(director, add_piece(director, "Hymn"), "alto", music)
    passage = ask_and_get(ann, "C4:1:Glo rest E4:1::Glo F4 rest D4:1:A rest E4:1::A F4")
    expect ann.get(passage).int_at("duration_ms") == 9_000
    expect finish_track(director, alto, passage) == [0, 2_000, 5_000, 7_000]
  })
}

test "a run with extender marks is a repeat of the same run without them" {
  with_server(() => {
    (director, ann) = (log_in("director"), volunteer("ann", "C3", "C6"))
    alto = "{add_piece(director, "Hymn")}/parts/alto"
    with_marks: List<(Text, Text?)> = [("C4", "A"), ("rest", none), ("E4", "-"), ("F4", " _")]
    without: List<(Text, Text?)> = [("C4", "A"), ("rest", none), ("E4", none), ("F4", none)]
    expect director.put(alto, part_with_words(with_marks + [("rest", none)] + without)).status()
      == 200

    passage = ask_and_get(ann, "C4:1:A rest E4:1::A F4")
    expect ann.get(passage).int_at("duration_ms") == 4_000
    again = ask(ann)
    expect again.status() == 409 and again.text_at("error") == "no_work"
    expect finish_track(director, alto, passage) == [0, 2_000, 0, 2_000]
  })
}

test "extender marks read back as no words, even on a rest, but a syllable keeps its hyphen" {
  with_server(() => {
    director = log_in("director")
    alto = "{add_piece(director, "Hymn")}/parts/alto"
    body = part_with_words([("C4", "Glo-"), ("D4", "-ri"), ("E4", "—"), ("rest", "_")])
    expect director.put(alto, body).status() == 200
    shown = director.get(alto)
    expect List.filled_by(4, at => shown.text_at("notes.{at}.words")) == ["Glo-", "-ri", "", ""]
  })
}

test "the limit on words is for syllables, and a rest still can't have one" {
  with_server(() => {
    director = log_in("director")
    alto = "{add_piece(director, "Hymn")}/parts/alto"
    line = "—".repeat(40)
    expect director.put(alto, part_with_words([("C4", line), ("rest", line)])).status() == 200
    expect director.get(alto).body == part_body("C4 rest")

    expect director.put(alto, part_with_words([("C4", "a".repeat(100))])).status() == 200
    too_long = director.put(alto, part_with_words([("C4", "a" + "_".repeat(100))]))
    expect too_long.text_at("field") == "notes[0].words"
    expect director.put(alto, part_with_words([("C4", none), ("rest", "a_")])).text_at("field")
      == "notes[1]"
  })
}

table Mark   | written: Str {
  underscore | "_"
  hyphen     | "-"
  en_dash    | "–"
  em_dash    | "—"
  space      | " "
}

// Some of these look like marks, or share bytes with one.
const not_marks: List<Text> = ["A", "é", ".", "~", "\t", "\u{a0}", "−", "―", "…", "＿"]

type Marks = List<Mark> where it.size <= 6
type NotMark = Int where 0 <= it < 10

// What's typed on a note or a rest: only marks, or marks on each side of something else.
type Typed = rest(Marks) | held(Marks) | syllable(Marks, NotMark, Marks)

fn written(marks: [Mark]) -> Text { marks.map(mark => copy mark.written).join("") }

test "a part with any extender marks is the same as the part without them" (typed: [Typed; 12]) {
  var with_marks: List<(Text, Text?)> = [("C4", "Glo")], without = copy with_marks
  for entry in typed {
    (pitch, words) = match entry {
      :rest(marks) => ("rest", written(marks))
      :held(marks) => ("E4", written(marks))
      :syllable(before, other, after) => ("E4", written(before) + not_marks[other] + written(after))
    }

    with_marks.push((pitch, words))
    without.push((pitch, if entry is :syllable(_, _, _) { some(words) } else { none }))
  }

  with_server(() => {
    director = log_in("director")
    hymn = add_piece(director, "Hymn")
    expect director.put("{hymn}/parts/marked", part_with_words(with_marks)).status() == 200
    expect director.put("{hymn}/parts/plain", part_with_words(without)).status() == 200
    shown = director.get("{hymn}/parts/marked")
    expect shown.body == director.get("{hymn}/parts/plain").body
    for at, (_, words) in without { expect shown.text_at("notes.{at}.words") == (words else "") }
  })
}
