// Names that begin or end with a space.
import server/rules
import server/saved_state
import server/scenarios
import server/store
import ../main
import ../shorthand { part_body, part_of }
import ../state { Part, Piece }
import ./choir {
  accept, add_piece, ask_and_get, bad_field, finish_track, log_in, post_piece, put_part,
  test_settings, volunteer, with_server,
}

with scenarios

test "a voice or a title can't begin or end with a space, but may have one inside" {
  with_server(() => {
    director = log_in("director")
    hymn = add_piece(director, "Old Hundredth")
    _ = put_part(director, hymn, "alto", "C4:1:a")
    for voice in ["alto%20", "%20alto", "%20"] {
      refusal = director.put("{hymn}/parts/{voice}", part_body("C4:1:b"))
      expect refusal.status() == 400 and refusal.text_at("field") == "voice"
    }

    for title in [" ", "Amen "] {
      refusal = post_piece(director, title)
      expect refusal.status() == 400 and refusal.text_at("field") == "title"
    }

    expect director.get("/pieces").int_at("pieces.size") == 1
    expect director.get(hymn).json_at("voices") == `["alto"]`
    _ = put_part(director, hymn, "Alto%202", "C4:1:b")
    expect director.get(hymn).json_at("voices") == `["Alto 2","alto"]`
  })
}

test "the spaces that a voice or a title can't begin or end with are those of a reference" {
  with_server(() => {
    director = log_in("director")
    hymn = add_piece(director, "Hymn")
    for c in " \t\n\r\u{b}\u{c}\u{85}\u{a0}\u{2003}\u{3000}+_".chars {
      for name in ["{c}", "{c}a", "a{c}", "a{c}a"] {
        is_stray = bad_field(accept(director, "/passages/unknown", name)) == "reference"
        piece = post_piece(director, name)
        part = director.put("{hymn}/parts/{name.percent_encode()}", part_body("C4"))
        expect (bad_field(piece) == "title") == is_stray and (piece.status() == 201) != is_stray
        expect (bad_field(part) == "voice") == is_stray
      }
    }
  })
}

test "a stray space is refused in the same words, wherever it is" {
  with_server(() => {
    director = log_in("director")
    alto = "{add_piece(director, "Hymn")}/parts/alto"
    refusals = [
      post_piece(director, "Amen "),
      accept(director, "/passages/unknown", "a.wav "),
      director.put("{alto}%20", part_body("C4")),
      director.put("{alto}%09", part_body("C4")),
    ]

    for refusal in refusals {
      expect refusal.text_at("message").ends_with("can't begin or end with a space")
    }
  })
}

test "a tab at a voice's end is a stray space, but one inside it is an odd path" {
  with_server(() => {
    director = log_in("director")
    hymn = add_piece(director, "Hymn")
    expect bad_field(director.put("{hymn}/parts/alto%09", part_body("C4"))) == "voice"
    inside = director.put("{hymn}/parts/al%09to", part_body("C4"))
    expect inside.status() == 400 and inside.text_at("error") == "odd_path"
  })
}

// The music as an earlier release saved it, before the rules that `State` has now.
type EarlierState {
  pieces: store.Table<Text, Piece> = store.Table(),
  parts: store.Table<(Text, Text), Part> = store.Table(),
}

EarlierState is store.Tables

EarlierState is saved_state.Stored {
  fn rules(_before: EarlierState, _after: EarlierState, edit _tx: saved_state.Tx) {}
}

fn save_stray_spaces() {
  earlier = saved_state.Database<EarlierState>.new()
  with saved_state.Store = earlier.open() {
    earlier.change(rules.no_caller(), (saved, _) => {
      saved.pieces.insert("old", Piece { title: " ", tempo: 60 })
      saved.parts.insert(("old", "alto "), part_of("C4:1:a"))
    })
  }
}

fn start_on_stray_spaces() -> u8 {
  save_stray_spaces() catch _ { panic("the earlier release's data wasn't saved") }
  main.main()
}

test "what's already saved under names with stray spaces can be read, sung and deleted" {
  scenarios.run(start_on_stray_spaces, settings: test_settings.map(it => it[..]), () => {
    (director, ann) = (log_in("director"), volunteer("ann", "C3", "C6"))
    alto = "/pieces/old/parts/alto%20"
    expect ann.get("/pieces/old").text_at("title") == " "
    expect ann.get(alto).body == part_body("C4:1:a")
    expect bad_field(director.put(alto, part_body("D4"))) == "voice"
    expect finish_track(director, alto, ask_and_get(ann, "C4:1:a")) == [0]
    expect director.delete(alto).status() == 200 and director.delete("/pieces/old").status() == 204
  })
}
