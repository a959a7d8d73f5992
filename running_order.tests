import ./helpers { plain_clip }

fn order_of(ids: [ClipId]) -> RunningOrder {
  var order = RunningOrder.new()
  for position, id in ids { order.insert(position, plain_clip(id)) }
  order
}

fn RunningOrder.ids(self) -> List<ClipId> { @clips.map(clip => clip.id) }

test "clips are inserted, moved and removed" {
  var order = order_of([1, 2, 3])
  order.insert(1, plain_clip(9))
  order.move(1, 3)
  order.remove(2)
  expect order.ids() == [9, 3, 1]
}

test "a bad edit is refused, and changes nothing" {
  var order = order_of([1, 2])
  expect order.insert(each(-1, 3), plain_clip(9)) fails :bad_position
  expect order.insert(0, plain_clip(2)) fails :duplicate_clip
  expect order.move(1, each(-1, 2)) fails :bad_position
  expect order.move(9, 0) fails :unknown_clip
  expect order.remove(9) fails :unknown_clip
  expect order.jump_to(9) fails :unknown_clip
  expect order == order_of([1, 2])
}

test "a clip that's put straight after the last one played is next" {
  var order = order_of([1, 2, 3])
  order.advance_past(1)
  order.insert(1, plain_clip(9))
  expect order.cued() == 9
  order.move(3, 1)
  expect order.cued() == 3
}

test "a clip that's added after the show ran out is next" {
  var order = order_of([1])
  order.advance_past(1)
  expect order.cued() is none
  order.insert(1, plain_clip(2))
  expect order.cued() == 2
}

test "the clip that the director chose stays cued through edits" {
  var order = order_of([1, 2, 3, 4])
  order.jump_to(3)
  order.insert(each(0..5), plain_clip(5))
  order.move(each(1..6), each(0..5))
  order.remove(each(1, 4))
  expect order.cued() == 3
}

test "removing the cued clip cues the one after it" {
  var order = order_of([1, 2, 3])
  order.jump_to(2)
  order.remove(2)
  expect order.cued() == 3
}
