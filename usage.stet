// Where in the history each machine and reel was in use, so that a walk can skip the rest.
//
// A walk follows some sources through the history, and reads one board at each `step_back` or
// `step_forward`. Without skipping, a new reel, which has no good check to end a walk, would be
// followed through the whole history.

import ./setup { MachineId, Setup, Source }

// A source's stint carries on through a break of this many other boards. That keeps the stints few
// when machines take turns, at the cost of a walk reading the boards in between.
const longest_break = 1000

// Looking for a gap to skip takes a search for each source, so a walk only looks once in this many
// boards. Any stride gives the same answers. A gap between two stints is longer than any break, so
// with this one a walk looks at least once in each gap, and reads no more of it than of a break.
const skip_stride = longest_break

// The positions `from..to` in the history.
data Stint { from: Size, to: Size }

// One source's stints, in production order.
type Stints {
  all: List<Stint> = [],
  // The machine that has used the source, unless several have.
  only_machine: MachineId?,
}
  claim every stint in @all { stint.from < stint.to }
  claim every later in 0..@all.size {
    every earlier in 0..later { @all[earlier].to <= @all[later].from }
  }

spec fn Stints.has(self, at: Int) -> Bool {
  any stint in @all { stint.from <= at < stint.to }
}

spec fn Stints.ends_by(self, end: Int) -> Bool {
  every stint in @all { stint.to <= end }
}

// Adds the position just before `end`, which is the newest.
fn Stints.add(edit self, machine: MachineId, end: Size) {
  proved require end > 0 and @ends_by(end - 1)
  claim @has(end - 1) and @ends_by(end)
  claim every at in 0..end {
    if (old self).has(at) { @has(at) }
  }

  claim @only_machine is none or (@only_machine == machine and old @only_machine == machine)

  if @only_machine != machine { @only_machine = none }
  if edit @all.last() is some(last) and end - 1 - last.to <= longest_break {
    last.to = end
  } else {
    @all.push(Stint { from: end - 1, to: end })
  }
}

// Returns how far back from `position` the source is known not to have been used.
fn Stints.skip_back(self, position: Size) -> Size {
  claim result <= position and every at in result..position { not @has(at) }

  begun = @all.partition_point(stint => stint.from < position)
  if begun == 0 { 0 } else { min(@all[begun - 1].to, position) }
}

// Returns how far on from `position`, up to `end`, the source is known not to have been used.
fn Stints.skip_forward(self, position: Size, end: Size) -> Size {
  proved require position <= end
  claim position <= result <= end and every at in position..result { not @has(at) }

  ended = @all.partition_point(stint => stint.to <= position)
  if ended == @all.size { end } else { @all[ended].from.clamp(position, end) }
}

pub type Usage { stints: Map<Source, Stints> = Map() }

pub fn Usage.new() -> Usage { Usage {} }

// The board at `at` may have been made with this source.
pub spec fn Usage.has(self, source: Source, at: Int) -> Bool {
  @stints.get(source) is some(stints) and stints.has(at)
}

// This machine may have used this source.
pub spec fn Usage.has_fed(self, source: Source, machine: MachineId) -> Bool {
  @stints.get(source) is some(stints) and (stints.only_machine else machine) == machine
}

pub spec fn Usage.ends_by(self, end: Int) -> Bool {
  every _, stints in @stints { stints.ends_by(end) }
}

// Records the sources of the newest board, which is just before `end`.
pub fn Usage.add(edit self, setup: Setup, end: Size) {
  proved require end > 0 and @ends_by(end - 1)
  claim @ends_by(end)
  claim every source in setup.sources { @has(source, end - 1) and @has_fed(source, setup.machine) }
  claim every source: Source {
    every at in 0..end {
      if (old self).has(source, at) { @has(source, at) }
    }
  }

  claim every source: Source {
    every machine: MachineId {
      if (old self).has_fed(source, machine) { @has_fed(source, machine) }
    }
  }

  for source in setup.sources {
    @stints.get_or_insert(source, Stints { only_machine: setup.machine }).add(setup.machine, end)
  }
}

// Returns how far back from `position` none of these sources was used.
fn Usage.skip_back(self, sources: Set<Source>, position: Size) -> Size {
  claim result <= position
  claim every source in sources {
    every at in result..position { not @has(source, at) }
  }

  var nearest: Size = 0
  for source in sources {
    if @stints.get(source) is some(stints) { nearest = max(nearest, stints.skip_back(position)) }
  }

  nearest
}

// Returns how far on from `position`, up to `end`, none of these sources was used.
fn Usage.skip_forward(self, sources: Set<Source>, position: Size, end: Size) -> Size {
  proved require position <= end
  claim position <= result <= end
  claim every source in sources {
    every at in position..result { not @has(source, at) }
  }

  var nearest = end
  for source in sources {
    if @stints.get(source) is some(stints) { nearest = stints.skip_forward(position, nearest) }
  }

  nearest
}

// Returns the next board for a walk to read, going back from just before `position`. Returns none
// when no board that's left can have a followed source.
pub inline fn Usage.step_back(self, followed: Set<Source>, position: Size) -> Size? {
  claim if result is some(next) { next < position }
  claim every source in followed {
    every at in 0..position {
      if @has(source, at) { result is some(next) and at <= next }
    }
  }

  if followed.is_empty() { return none }
  end = if position % skip_stride == 0 { @skip_back(followed, position) } else { position }
  if end > 0 { end - 1 } else { none }
}

// The same, going forward from `position` itself, and stopping before `end`.
pub inline fn Usage.step_forward(self, followed: Set<Source>, position: Size, end: Size) -> Size? {
  proved require position <= end
  claim if result is some(next) { position <= next < end }
  claim every source in followed {
    every at in position..end {
      if @has(source, at) { result is some(next) and next <= at }
    }
  }

  if followed.is_empty() { return none }
  next = if position % skip_stride == 0 { @skip_forward(followed, position, end) } else { position }
  if next < end { next } else { none }
}

// A quick test for which boards can have any of one machine's sources. Most of a busy line's boards
// are from other machines, and can only have the few sources that more than one machine has used.
pub type Reach { machine: MachineId, shared: Set<Source> }

pub fn Usage.reach_of(self, sources: Set<Source>, machine: MachineId) -> Reach {
  proved require every source in sources { @has_fed(source, machine) }
  claim every source in sources {
    every other: MachineId {
      if @has_fed(source, other) { result.covers(source, other) }
    }
  }

  Reach { machine, shared: sources.filter(source => @only_machine(source) is none) }
}

// Returns the machine that has used this source, if there's just one.
fn Usage.only_machine(self, source: Source) -> MachineId? { (try @stints.get(source)).only_machine }

// It includes the boards that this machine made with this source.
pub spec fn Reach.covers(self, source: Source, machine: MachineId) -> Bool {
  machine == @machine or @shared.has(source)
}

pub inline fn Reach.includes(self, setup: Setup) -> Bool {
  claim result == any source in setup.sources { @covers(source, setup.machine) }

  setup.machine == @machine or @shared.any(source => setup.sources.has(source))
}
