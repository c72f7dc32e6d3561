// How much of what a singer has offered is left.
part of state

pub fn Singer.unsung_ms(self) -> Int { @minutes * ms_per_minute - @sung_ms }

pub fn State.sung_ms(self, member: Str) -> Int { @singers.get(member)?.sung_ms else 0 }

// Returns none if the member hasn't made an offer.
pub fn State.capacity(self, member: Str) -> Capacity? {
  claim if @singers.row(member) is some(singer) {
    result is some(capacity)
      and capacity.range == singer.range
      and capacity.ms_left == singer.minutes * 60_000 - singer.sung_ms - open_ms(self, member)
  } else {
    result is none
  }

  singer = try @singers.get(member)
  var ms_left = singer.unsung_ms()
  spec var counted = SpecMap<Text, Passage>()
  for row in @passages.all_with_key(it => it.open_for, member) {
    invariant ms_left == singer.minutes * 60_000 - singer.sung_ms - open_time.total(counted, member)
    invariant every id: Text {
      if _rest.rows_left().has(id) {
        not counted.has(id)
      } else {
        open_time.share(counted.get(id), member) == open_time.share(@passages.row(id), member)
      }
    }

    proof open_time.total_with(counted, row.key(), row.value(), member)
    spec counted = counted.with_entry(row.key(), row.value())
    ms_left -= row.value().duration_ms
  }

  proof open_time.all_counted(self, counted, member)
  Capacity { range: singer.range, ms_left }
}
