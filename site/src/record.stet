// The last 30 seconds of the mirror's motion, by the visitor's clock.
import ./mirror { Mirror, Syrup }

const span = 30s
const widest_gap = 20ms

// The whole mirror at one moment. `time` is how long it had been moving for by then.
pub type Snapshot { pub readonly time: Duration, pub readonly mirror: Mirror }

// The moments go from the oldest to the newest.
pub type Record { pub readonly moments: List<Snapshot> }

pub fn Record.new() -> Record {
  Record { moments: [Snapshot { time: 0s, mirror: Mirror() }] }
}

pub fn Record.newest(self) -> Int { @moments.size - 1 }

pub fn Record.age(self, moment: Int) -> Duration {
  @moments[@newest()].time - @moments[moment].time
}

// Moves the mirror on by a frame, and remembers what it goes through, however long the frame is.
pub fn Record.follow(edit self, edit mirror: Mirror, frame: Duration, syrup: Syrup) {
  var left = frame
  while left > 0s {
    gap = min(left, widest_gap)
    mirror.advance(gap.float_seconds(), syrup: syrup)
    @add(Snapshot { time: @moments[@newest()].time + gap, mirror })
    left -= gap
  }
}

fn Record.add(edit self, take latest: Snapshot) {
  // A fast screen has more frames than are needed, and each one would take memory.
  if @moments.size >= 2 and latest.time - @moments[@newest() - 1].time <= widest_gap {
    @moments.pop()
  }

  @moments.push(latest)
  while @age(0) > span { @moments.remove(0) }
}

// Puts the mirror back as it was at a moment, and forgets those that came after it.
pub fn Record.play_on(edit self, edit mirror: Mirror, moment: Int) {
  mirror.turn_back(@moments[moment].mirror)
  @moments.truncate(moment + 1)
}
