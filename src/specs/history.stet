// Says what a history has to cover.

part of history

// It covers just one detection.
internal spec fn History.is_only(self, now: Tick, position: Point) -> Bool {
  @first_frame == now.frame
    and @last_frame == now.frame
    and @first_time == now.time
    and @last_time == now.time
    and @hits == 1
    and identical(@first_position, position)
    and identical(@last_position, position)
    and @path_length == 0.0
}

// It covers what `before` does, and one more detection.
internal spec fn History.extends(self, before: History, now: Tick, position: Point) -> Bool {
  @first_frame == before.first_frame
    and @last_frame == now.frame
    and @first_time == before.first_time
    and @last_time == now.time
    and @hits == before.hits + 1
    and identical(@first_position, before.first_position)
    and identical(@last_position, position)
    and identical(@path_length, before.path_length + (position - before.last_position).length())
}
