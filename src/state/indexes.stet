// How passages are looked up, and what the store keeps unique about them.
part of state

import json
import sha256

// What a take is indexed by. Whole references would be too much for the store to drop in the one
// change that deletes a piece.
pub fn Take.key(self) -> [u8; 32] { sha256.sha256(@reference) }

pub data PassageIndexes {
  piece: store.Index<Text>,
  open_for: store.Index<Text>,
  reference: store.Index<[u8; 32]>,
  phrase: store.Index<(Text, [u8; 32])>,
}

PassageIndexes is store.Indexes<Text, Passage> {
  fn add_keys(edit self, _id: Text, passage: Passage) {
    claim every key: Text {
      @piece.has(key) == ((old @piece).has(key) or key == passage.piece)
    }

    claim every key: Text {
      @open_for.has(key)
        == ((old @open_for).has(key) or (key == passage.singer and passage.accepted is none))
    }

    claim every key: [u8; 32] {
      @reference.has(key)
        == ((old @reference).has(key)
          or (passage.accepted is some(accepted) and key == accepted.key()))
    }

    @piece.add_amount(passage.piece, passage.notes.size)
    match passage.accepted {
      none => @open_for.add(passage.singer)
      some(accepted) => @reference.add_unique(accepted.key())
    }

    // Nothing looks a phrase up here. It makes the store refuse a second request for one.
    for phrase in phrases(passage.notes) {
      hash = sha256.sha256(json.encode(phrase.music_in(passage.notes)))
      @phrase.add_unique((passage.piece, hash))
    }
  }
}
