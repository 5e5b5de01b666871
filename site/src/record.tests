import ./mirror { palm, poke_depth }
import ./tricks { Trick }
import ./vector { Point }

const at_first = Viewpoint { distance: 1.9, height: :medium }

// A mirror and its record, which are moved as the page moves them.
type Booth {
  mirror: Mirror = Mirror(),
  record: Record = Record(at_first),
  viewpoint: Viewpoint = at_first,
}

fn Booth.wait(edit self, time: Duration, frame: Duration = 250ms, syrup: Syrup = 0) {
  for _ in 0..time / frame {
    if not @mirror.is_still { @record.follow(edit @mirror, frame, syrup, @viewpoint) }
  }
}

fn Booth.play_on(edit self, moment: Int) { @record.play_on(edit @mirror, moment) }

fn Booth.press(edit self, id: Int, y: F64) {
  @mirror.hold(id, palm(Point { x: 0.0, y }, -poke_depth))
}

fn Booth.depth(self, y: F64) -> F64 { @mirror.surface().depth_at(0.0, y) }

fn shaken() -> Booth {
  var booth = Booth {}
  booth.mirror.shake()
  booth
}

test "the record begins with the sheet as it hung, and has each shape that it went through" {
  var booth = shaken(), plain = shaken().mirror
  booth.wait(2s, frame: 200ms)
  expect booth.record.moments.size == 101 and booth.record.moments[0].mirror == Mirror()
  for i in 1..=100 {
    plain.advance(0.02)
    expect booth.record.moments[i].mirror == plain and booth.record.age(i) == 20ms * (100 - i)
  }
}

test "at any frame rate and in any syrup, the last 30 seconds are kept in close moments" {
  (frame, syrup) = each((250ms, 0), (20001us, 100), (16667us, 50), (10001us, 0), (4167us, 100))
  var booth = Booth {}
  for _ in 0..4 {
    booth.mirror.shake()
    booth.wait(8s, frame: frame, syrup: syrup)
  }

  record = booth.record
  expect 29980ms < record.age(0) <= 30s and record.moments.size <= 3001
  expect every i in 1..record.moments.size { 0s < record.age(i - 1) - record.age(i) <= 20ms }
  expect record.moments[record.newest()].mirror == booth.mirror
}

test "playing on from a moment goes through the same shapes again, with the rest of the shake" {
  var booth = shaken()
  booth.mirror.set_clamps(Trick.triplets.clamps())
  booth.wait(2s, frame: 100ms)
  first_time = copy booth.record
  booth.mirror.set_clamps(Trick.totem.clamps())
  booth.wait(1s)

  booth.play_on(20)
  expect booth.record.moments == first_time.moments[..21]
  booth.wait(1600ms, frame: 100ms)
  expect booth.record == first_time
}

test "a dent that was held quite still springs out, since its hand doesn't come back" {
  var booth = Booth {}
  booth.press(1, 1.2)
  booth.wait(25s)
  expect booth.mirror.is_still
  held = booth.record.newest()
  booth.mirror.lift(1)
  booth.wait(1s)

  booth.play_on(held)
  expect booth.depth(1.2) < -0.13
  booth.wait(25s)
  expect booth.mirror.is_still and booth.depth(1.2).abs() < 0.0005
}

test "a hand that's down holds a sheet that's turned back, and one that was lifted doesn't" {
  var booth = shaken()
  booth.wait(1s)
  booth.press(1, 0.6)
  booth.press(2, 1.6)
  booth.mirror.lift(2)

  booth.play_on(0)
  expect booth.mirror.hands.map(hand => hand.id) == [1] and booth.depth(0.6) == 0.0
  booth.wait(6s)
  expect booth.depth(0.6).is_near(-poke_depth, 0.015)
}

test "a sheet that's turned back to where it hung still has no time to add" {
  var booth = shaken()
  booth.wait(1s)
  booth.play_on(0)
  booth.wait(1s)
  expect booth.record == Record(at_first)
}

fn heads_from(record: Record, distance: Distance, height: Height) -> List<Int> {
  record.moments.map(moment => {
    Scene { surface: moment.mirror.surface(), distance, height }.heads().size
  })
}

test "the most heads are found from where the figure stands, however far a recount has got" (
  first: u8,
  last: u8,
  first_height: Height,
  height: Height,
  recounted: u8,
) {
  var booth = shaken()
  booth.wait(1s)
  booth.viewpoint = Viewpoint { distance: 1.0 + F64(first) / 150.0, height: first_height }
  booth.wait(1s)
  viewpoint = Viewpoint { distance: 1.0 + F64(last) / 150.0, height }
  booth.record.recount(viewpoint, recounted)

  counts = heads_from(booth.record, viewpoint.distance, height)
  expect booth.record.most_heads(viewpoint) == counts.find_last_where(n => n == counts.max())
  expect booth.record.moments.map(moment => moment.head_count) == counts
}

test "a new height alone makes every count stale" {
  var booth = shaken()
  booth.wait(2s)
  tiny = Viewpoint { ..at_first, height: :pint_sized }
  expect booth.record.is_counted_from(at_first) and not booth.record.is_counted_from(tiny)

  booth.record.recount(tiny, 1000)
  counts = booth.record.moments.map(moment => moment.head_count)
  expect counts == heads_from(booth.record, 1.9, :pint_sized)
  expect counts != heads_from(booth.record, 1.9, :medium)
}
