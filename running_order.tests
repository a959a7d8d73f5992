import ./helpers { plain_clip }

fn order_of(ids: [ClipId]) -> RunningOrder {
  var order = RunningOrder.new()
  for position, id in ids { order.insert(position, plain_clip(id)) }
  order
}

fn RunningOrder.ids(self) -> List<ClipId> { @clips.map(clip => clip.id) }

fn RunningOrder.cue(edit self, id: ClipId) { @jump_to(@position_of(id)) }

fn RunningOrder.play(edit self, id: ClipId) { @advance_past(@position_of(id)) }

test "clips are inserted, moved and removed" {
  var order = order_of([1, 2, 3])
  order.insert(1, plain_clip(9))
  order.move(1, 3)
  order.remove(2)
  expect order.ids() == [9, 3, 1]
}

test "a bad edit is refused, and changes nothing" {
  var order = order_of([1, 2])
  expect order.insert(each(-1, 3), plain_clip(9)) fails :bad_position
  expect order.insert(0, plain_clip(2)) fails :duplicate_clip
  expect order.move(1, each(-1, 2)) fails :bad_position
  expect order.move(9, 0) fails :unknown_clip
  expect order.remove(9) fails :unknown_clip
  expect order.cue(9) fails :unknown_clip
  expect order == order_of([1, 2])
}

test "a clip that's put straight after the last one played is next" {
  var order = order_of([1, 2, 3])
  order.play(1)
  order.insert(1, plain_clip(9))
  expect order.cued() == 9
  order.move(3, 1)
  expect order.cued() == 3
}

test "a clip that's added after the show ran out is next" {
  var order = order_of([1])
  order.play(1)
  expect order.cued() is none
  order.insert(1, plain_clip(2))
  expect order.cued() == 2
}

test "the clip that the director jumped to stays cued through edits" {
  var order = order_of([1, 2, 3, 4])
  order.cue(3)
  order.insert(each(0..5), plain_clip(5))
  order.move(each(1..6), each(0..5))
  order.remove(each(1, 4))
  expect order.cued() == 3
}

test "removing the cued clip cues the one after it" {
  var order = order_of([1, 2, 3])
  order.cue(2)
  order.remove(2)
  expect order.cued() == 3
}

// Clips 1 to 5, of which 2 and 5 are standbys.
fn order_with_standbys() -> RunningOrder {
  var order = order_of([1, 2, 3, 4, 5])
  for id in [2, 5] { order.set_standby(id, true) }
  order
}

test "the show passes over standbys, and may have nothing next up" {
  var order = order_with_standbys()
  order.play(1)
  expect order.cued() == 3 and order.next_up() == 3
  order.play(4)
  expect order.cued() is none and order.next_up() is none
  order.set_standby(5, false)
  expect order.cued() == 5 and order.next_up() == 5
}

test "a cued standby stays cued through edits and another standby's play" {
  var order = order_with_standbys()
  order.cue(each(1, 3))
  next_up = order.next_up()
  order.cue(5)
  order.insert(each(0..6), plain_clip(6))
  order.move(each(1..7), each(0..6))
  order.play(2)
  expect order.cued() == 5 and order.next_up() == next_up
}

test "a standby's cue ends when it's played or removed" {
  var order = order_with_standbys()
  order.cue(5)
  if each(true, false) { order.play(5) } else { order.remove(5) }
  expect order.cued() == 1
}

test "a standby's cue ends when another clip is cued, or one that isn't a standby is played" {
  var order = order_with_standbys()
  order.cue(5)
  if each(true, false) { order.play(1) } else { order.cue(3) }
  expect order.cued() == 3
  order.cue(5)
  order.cue(2)
  expect order.cued() == 2
}

test "once the clip that the director jumped to is marked, moving it leaves the place behind" {
  var order = order_with_standbys()
  order.cue(3)
  order.set_standby(3, true)
  order.move(3, each(0, 4))
  expect order.cued() == 3 and order.next_up() == 4
}

test "marking the clip that's next up doesn't take the cue from a standby" {
  var order = order_with_standbys()
  for id in [3, 5] { order.cue(id) }
  order.set_standby(3, true)
  expect order.cued() == 5 and order.next_up() == 4
}

test "a cued standby that's unmarked stays cued through edits" {
  var order = order_with_standbys()
  order.cue(5)
  order.set_standby(5, false)
  order.insert(4, plain_clip(6))
  expect order.cued() == 5 and order.next_up() == 5
}

test "repeating a mark changes nothing" {
  var order = order_with_standbys()
  order.cue(each(1..6))
  (id, is_standby) = (each(1..6), each(true, false))
  order.set_standby(id, is_standby)
  once = order
  order.set_standby(id, is_standby)
  expect order == once
}
