part of pacer

proof fn Pacer.release_is_on_time(self, before: Pacer, batch: [Packet]) {
  require @has_released(before, batch)
  claim @is_on_time(batch)

  has_own_stamp(batch)
  prove every packet in batch { @is_due(packet.stamp, @now) }
  prove every stamp: Int {
    if @waiting(stamp) != [] { not @is_due(stamp, @now) }
  }
}

// An occupied slot ends less than a width beyond the horizon.
proof fn Pacer.ends_near_horizon(self, tick: Int) {
  require any stamp: Int {
    @wheel.stamped(stamp) != [] and tick_for(stamp, @wheel.width) == tick
  }

  claim tick * @wheel.width < @now + @horizon + @wheel.width

  prove every stamp: Int {
    if @wheel.stamped(stamp) != [] and tick_for(stamp, @wheel.width) == tick {
      @waiting(stamp) != []
        and stamp <= @now + @horizon
        and tick * @wheel.width < stamp + @wheel.width
    }
  }
}
