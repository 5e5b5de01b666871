// The last 30 seconds of the mirror's motion, by the visitor's clock.
import ./mirror { Mirror, Syrup }
import ./outfit { Height }
import ./scene { Distance, Scene }
import ./tally { count_heads }

const span = 30s
const widest_gap = 20ms

// All that a count of heads depends on, apart from the mirror.
pub data Viewpoint { distance: Distance, height: Height }

pub fn Viewpoint.scene(self, mirror: Mirror) -> Scene {
  Scene { surface: mirror.surface(), distance: @distance, height: @height }
}

// The whole mirror at one moment. `time` is how long it had been moving for by then.
pub type Snapshot {
  pub readonly time: Duration,
  pub readonly mirror: Mirror,
  pub readonly head_count: Int,
  counted_from: Viewpoint,
}
  claim @head_count == heads_seen(@mirror, @counted_from)

fn Snapshot.new(time: Duration, take mirror: Mirror, viewpoint: Viewpoint) -> Snapshot {
  claim result.time == time and identical(result.mirror, old mirror)

  head_count = count_heads(viewpoint.scene(mirror))
  Snapshot { time, mirror, head_count, counted_from: viewpoint }
}

fn Snapshot.recount(edit self, viewpoint: Viewpoint) {
  @head_count = count_heads(viewpoint.scene(@mirror))
  @counted_from = viewpoint
}

// The moments go from the oldest to the newest.
pub type Record { pub readonly moments: List<Snapshot> }
  claim @moments.size >= 1
  claim every i in 1..@moments.size { 0s <= @moments[i].time - @moments[i - 1].time <= 20ms }
  claim @moments[@moments.size - 1].time - @moments[0].time <= 30s

pub fn Record.new(viewpoint: Viewpoint) -> Record {
  Record { moments: [Snapshot(0s, Mirror(), viewpoint)] }
}

pub fn Record.newest(self) -> Int { @moments.size - 1 }

pub fn Record.age(self, moment: Int) -> Duration {
  @moments[@newest()].time - @moments[moment].time
}

// Moves the mirror on by a frame, and remembers what it goes through, however long the frame is.
pub fn Record.follow(
  edit self,
  edit mirror: Mirror,
  frame: Duration,
  syrup: Syrup,
  viewpoint: Viewpoint,
) {
  claim frame <= 0s or identical(@moments[@newest()].mirror, mirror)

  var left = frame
  while left > 0s {
    gap = min(left, widest_gap)
    mirror.advance(gap.float_seconds(), syrup: syrup)
    @add(Snapshot(@moments[@newest()].time + gap, mirror, viewpoint))
    left -= gap
  }
}

fn Record.add(edit self, take latest: Snapshot) {
  proved require 0s <= latest.time - @moments[@newest()].time <= 20ms

  // No moment is altered or made up.
  claim identical(@moments[@newest()], old latest)
  claim every i in 0..@newest() {
    any before in old @moments { identical(@moments[i], before) }
  }

  // The oldest is dropped only from a full record.
  claim identical(@moments[0], old @moments[0]) or @age(0) > 29.98s

  // A fast screen has more frames than are needed, and each one would take memory.
  if @moments.size >= 2 and latest.time - @moments[@newest() - 1].time <= widest_gap {
    @moments.pop()
  }

  @moments.push(latest)
  var expired = 0
  while latest.time - @moments[expired].time > span { expired += 1 }

  @moments.remove_range(0, expired)
}

// Puts the mirror back as it was at a moment, and forgets those that came after it.
pub fn Record.play_on(edit self, edit mirror: Mirror, moment: Int) {
  require 0 <= moment < @moments.size
  claim identical(@moments, old @moments[..moment + 1])
  claim mirror.carries_on_from(old @moments[moment].mirror)

  mirror.turn_back(@moments[moment].mirror)
  @moments.truncate(moment + 1)
}

pub fn Record.is_counted_from(self, viewpoint: Viewpoint) -> Bool {
  @moments.all(moment => moment.counted_from == viewpoint)
}

// Counts again at most `limit` of the moments that were counted from some other viewpoint.
pub fn Record.recount(edit self, viewpoint: Viewpoint, limit: Size) {
  claim are_same_moments(@moments, old @moments)
  claim if limit >= @moments.size { @is_counted_from(viewpoint) }

  var left = limit
  for i in 0..@moments.size {
    if left == 0 { break }
    if @moments[i].counted_from == viewpoint { continue }
    @moments[i].recount(viewpoint)
    left -= 1
  }
}

// The newest of the moments that have the most heads from this viewpoint.
pub fn Record.most_heads(edit self, viewpoint: Viewpoint) -> Int {
  claim are_same_moments(@moments, old @moments)
  claim 0 <= result < @moments.size
  claim every i in 0..@moments.size { @heads_at(i, viewpoint) <= @heads_at(result, viewpoint) }
  claim every i in result + 1..@moments.size {
    @heads_at(i, viewpoint) < @heads_at(result, viewpoint)
  }

  @recount(viewpoint, @moments.size)
  var best = 0
  for i, moment in @moments {
    invariant every older in 0..i { @moments[older].head_count <= @moments[best].head_count }
    invariant every newer in best + 1..i { @moments[newer].head_count < @moments[best].head_count }

    if moment.head_count >= @moments[best].head_count { best = i }
  }

  best
}

spec fn Record.heads_at(self, moment: Int, viewpoint: Viewpoint) -> Int {
  require 0 <= moment < @moments.size

  heads_seen(@moments[moment].mirror, viewpoint)
}

// What the head counter reads for a mirror.
spec fn heads_seen(mirror: Mirror, viewpoint: Viewpoint) -> Int {
  Viewpoint { distance, height } = viewpoint
  Scene { surface: mirror.surface(), distance, height }.heads().size
}

spec fn Snapshot.is_same_moment(self, other: Snapshot) -> Bool {
  @time == other.time and identical(@mirror, other.mirror)
}

spec fn are_same_moments(these: [Snapshot], those: [Snapshot]) -> Bool {
  these.size == those.size and (every i in 0..these.size { these[i].is_same_moment(those[i]) })
}
