// Cutting the windows where the room's count runs out neither adds nor loses any free bytes.
part of capacity

spec fn free_in_part(config: Config, part: Window, room: Room, deadline: Moment) -> Int {
  if part.tariff is :free {
    brought_in(config, room, part.start, min(part.end, deadline))
  } else {
    0
  }
}

spec fn parts_of(window: Window, moment: Moment) -> [Window] {
  if window.start < moment < window.end {
    [Window { ..window, end: moment }, Window { ..window, start: moment }]
  } else {
    [window]
  }
}

proof fn parts_add_up(config: Config, windows: [Window], room: Room, deadline: Moment) {
  claim windows
      .flat_map(window => parts_of(window, room.until))
      .sum(part => free_in_part(config, part, room, deadline))
    == free_bytes_by(config, windows, room, deadline)

  last = windows.last() else return
  parts_add_up(config, windows[..windows.size - 1], room, deadline)
  prove parts_of(last, room.until).sum(part => free_in_part(config, part, room, deadline))
    == free_in(config, last, room, deadline)
}
