// How the pounder chooses her pace. She goes by the turner's last few exits, and by nothing else.

pub const exits_remembered = 4
pub const quickest_beat_ms = 1100
pub const opening_beat_ms = 1900
pub const slowest_beat_ms = 2300

// A hand that's out this long before the pestle lands has made a clean exit.
pub const clean_margin_ms = 200

// The time from one stroke to the next, in milliseconds.
pub type Beat = Int where quickest_beat_ms <= it <= slowest_beat_ms

// A late exit is one that made her check the stroke.
pub table Exit | nudge_ms: Int {
  clean        | -200
  close        | 0
  late         | 300
}

// Judges a hand that got out in time.
pub fn exit_with(spare_ms: Int) -> Exit {
  if spare_ms >= clean_margin_ms { :clean } else { :close }
}

// `recent` has the oldest exit first. `rhythm` counts the clean exits since she last had to check.
pub type Pace { pub readonly recent: List<Exit> = [], pub readonly rhythm: Int = 0 }
  claim @recent.size <= exits_remembered and @rhythm >= 0

pub fn Pace.new() -> Pace { Pace {} }

pub fn Pace.beat(self) -> Beat {
  spec clean = @recent.count(exit => exit == :clean)
  spec late = @recent.count(exit => exit == :late)
  claim result == min(1900 - 200 * clean + 300 * late, 2300)

  (opening_beat_ms + @recent.sum(exit => exit.nudge_ms)).clamp(quickest_beat_ms, slowest_beat_ms)
}

pub fn Pace.strokes_a_minute(self) -> Int { (60_000 + @beat() / 2) / @beat() }

pub fn Pace.remember(edit self, exit: Exit) {
  spec forgotten = if old @recent.size == exits_remembered { 1 } else { 0 }
  claim @recent == (old @recent)[forgotten..] + [exit]
  claim if exit == :clean { @beat() <= old @beat() and @rhythm == old @rhythm + 1 }
  claim if exit == :close { @rhythm == old @rhythm }
  claim @follows(old self, exit)

  // She never hurries someone whose hand she has just had to spare.
  claim if exit == :late { @beat() >= old @beat() and @rhythm == 0 }

  if @recent.size == exits_remembered { _ = @recent.remove(0) }
  @recent.push(exit)
  match exit {
    :clean => @rhythm += 1
    :close => {}
    :late => @rhythm = 0
  }
}

// Whether this is the pace that `earlier` becomes with one more exit.
pub spec fn Pace.follows(self, earlier: Pace, exit: Exit) -> Bool {
  exits = earlier.recent + [exit]
  rhythm = match exit {
    :clean => earlier.rhythm + 1
    :close => earlier.rhythm
    :late => 0
  }

  @recent == exits[max(exits.size - 4, 0)..] and @rhythm == rhythm
}

// Two turners whose last few exits match get the same beat, whatever they did before.
pub proof fn only_recent_exits_count(one: Pace, other: Pace) {
  claim if one.recent == other.recent { one.beat() == other.beat() }
}
