// How much of what a singer has offered is left.
part of state

import ../choosing { Capacity }
import ../open_time { open_ms }

pub fn Offer.unsung_ms(self) -> Int { @minutes * ms_per_minute - @sung_ms }

pub fn State.sung_ms(self, member: Str) -> Int { @offers.get(member)?.sung_ms else 0 }

// Returns none if the member hasn't made an offer.
pub fn State.capacity(self, member: Str) -> Capacity? {
  claim if @offers.row(member) is some(offer) {
    result is some(capacity)
      and capacity.range == offer.range
      and capacity.ms_left == offer.minutes * 60_000 - offer.sung_ms - open_ms(self, member)
  } else {
    result is none
  }

  offer = try @offers.get(member)
  var ms_left = offer.unsung_ms()
  spec var counted = SpecMap<Text, Passage>()
  for row in @passages.all_with_key(it => it.open_for, member) {
    invariant ms_left == offer.minutes * 60_000 - offer.sung_ms - open_time.total(counted, member)
    invariant every id: Text {
      if _rest.rows_left().has(id) {
        not counted.has(id)
      } else {
        open_time.share(counted.get(id), member) == open_time.share(@passages.row(id), member)
      }
    }

    proof open_time.total_with(counted, row.key(), row.value(), member)
    spec counted = counted.with_entry(row.key(), row.value())
    ms_left -= row.value().duration_ms
  }

  proof open_time.all_counted(self, counted, member)
  Capacity { range: offer.range, ms_left }
}
