// The last 30 seconds of the mirror's motion, by the visitor's clock.
import ./mirror { Mirror, Syrup }
import ./scene { Distance, Scene }
import ./tally { count_heads }

const span = 30s
const widest_gap = 20ms

// The whole mirror at one moment. `time` is how long it had been moving for by then.
pub type Snapshot {
  pub readonly time: Duration,
  pub readonly mirror: Mirror,
  pub readonly head_count: Int,
  counted_from: Distance,
}

fn Snapshot.new(time: Duration, take mirror: Mirror, distance: Distance) -> Snapshot {
  head_count = count_heads(Scene { surface: mirror.surface(), distance })
  Snapshot { time, mirror, head_count, counted_from: distance }
}

fn Snapshot.recount(edit self, distance: Distance) {
  @head_count = count_heads(Scene { surface: @mirror.surface(), distance })
  @counted_from = distance
}

// The moments go from the oldest to the newest.
pub type Record { pub readonly moments: List<Snapshot> }

pub fn Record.new(distance: Distance) -> Record {
  Record { moments: [Snapshot(0s, Mirror(), distance)] }
}

pub fn Record.newest(self) -> Int { @moments.size - 1 }

pub fn Record.age(self, moment: Int) -> Duration {
  @moments[@newest()].time - @moments[moment].time
}

// Moves the mirror on by a frame, and remembers what it goes through, however long the frame is.
pub fn Record.follow(
  edit self,
  edit mirror: Mirror,
  frame: Duration,
  syrup: Syrup,
  distance: Distance,
) {
  var left = frame
  while left > 0s {
    gap = min(left, widest_gap)
    mirror.advance(gap.float_seconds(), syrup: syrup)
    @add(Snapshot(@moments[@newest()].time + gap, mirror, distance))
    left -= gap
  }
}

fn Record.add(edit self, take latest: Snapshot) {
  // A fast screen has more frames than are needed, and each one would take memory.
  if @moments.size >= 2 and latest.time - @moments[@newest() - 1].time <= widest_gap {
    @moments.pop()
  }

  @moments.push(latest)
  while @age(0) > span { @moments.remove(0) }
}

// Puts the mirror back as it was at a moment, and forgets those that came after it.
pub fn Record.play_on(edit self, edit mirror: Mirror, moment: Int) {
  mirror.turn_back(@moments[moment].mirror)
  @moments.truncate(moment + 1)
}

pub fn Record.is_counted_from(self, distance: Distance) -> Bool {
  @moments.all(moment => moment.counted_from == distance)
}

// Counts again at most `limit` of the moments that were counted from some other distance.
pub fn Record.recount(edit self, distance: Distance, limit: Size) {
  var left = limit
  for i in 0..@moments.size {
    if left == 0 { break }
    if @moments[i].counted_from == distance { continue }
    @moments[i].recount(distance)
    left -= 1
  }
}

// The newest of the moments that have the most heads from this distance.
pub fn Record.most_heads(edit self, distance: Distance) -> Int {
  @recount(distance, @moments.size)
  var best = 0
  for i, moment in @moments {
    if moment.head_count >= @moments[best].head_count { best = i }
  }

  best
}
