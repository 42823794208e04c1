part of pacer

proof fn Pacer.release_is_on_time(self, before: Pacer, batch: [Packet]) {
  require @has_released(before, batch)
  claim @is_on_time(batch)

  has_own_stamp(batch)
}
