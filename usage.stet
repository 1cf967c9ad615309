// Where in the history each machine and reel was in use, so that a trace can skip the rest.

import ./setup { MachineId, Setup, Source }

// A source's stint carries on through a break of this many other boards. That keeps the stints few
// when machines take turns, at the cost of a trace reading the boards in between.
pub const longest_break = 1000

// The positions `from..to` in the history.
data Stint { from: Size, to: Size }

// One source's stints, in production order.
type Stints {
  all: List<Stint> = [],
  // The machine that has used the source, unless several have.
  only_machine: MachineId?,
}
  claim every stint in @all { stint.from < stint.to }
  claim every later in 0..@all.size {
    every earlier in 0..later { @all[earlier].to <= @all[later].from }
  }

spec fn Stints.has(self, at: Int) -> Bool {
  any stint in @all { stint.from <= at < stint.to }
}

spec fn Stints.end_by(self, end: Int) -> Bool {
  every stint in @all { stint.to <= end }
}

// Adds the position just before `end`, which is the newest.
fn Stints.add(edit self, machine: MachineId, end: Size) {
  proved require end > 0 and @end_by(end - 1)
  claim @has(end - 1) and @end_by(end)
  claim every at in 0..end {
    if (old self).has(at) { @has(at) }
  }

  claim @only_machine is none or (@only_machine == machine and old @only_machine == machine)

  if @only_machine != machine { @only_machine = none }
  if edit @all.last() is some(last) and end - 1 - last.to <= longest_break {
    last.to = end
  } else {
    @all.push(Stint { from: end - 1, to: end })
  }
}

// Returns how far back from `position` the source is known not to have been used.
fn Stints.skip_back(self, position: Size) -> Size {
  claim result <= position and every at in result..position { not @has(at) }

  begun = @all.partition_point(stint => stint.from < position)
  if begun == 0 { 0 } else { min(@all[begun - 1].to, position) }
}

// Returns how far on from `position`, up to `end`, the source is known not to have been used.
fn Stints.skip_forward(self, position: Size, end: Size) -> Size {
  proved require position <= end
  claim position <= result <= end and every at in position..result { not @has(at) }

  ended = @all.partition_point(stint => stint.to <= position)
  if ended == @all.size { end } else { @all[ended].from.clamp(position, end) }
}

pub type Usage { stints: Map<Source, Stints> = Map() }

pub fn Usage.new() -> Usage { Usage {} }

// The board at `at` may have been made with this source.
pub spec fn Usage.has(self, source: Source, at: Int) -> Bool {
  @stints.get(source) is some(stints) and stints.has(at)
}

// This machine may have used this source.
pub spec fn Usage.has_fed(self, source: Source, machine: MachineId) -> Bool {
  @stints.get(source) is some(stints) and (stints.only_machine else machine) == machine
}

pub spec fn Usage.ends_by(self, end: Int) -> Bool {
  every _, stints in @stints { stints.end_by(end) }
}

// Returns the machine that has used this source, if there's just one.
pub fn Usage.only_machine(self, source: Source) -> MachineId? {
  (try @stints.get(source)).only_machine
}

// Records the sources of the newest board, which is just before `end`.
pub fn Usage.add(edit self, setup: Setup, end: Size) {
  proved require end > 0 and @ends_by(end - 1)
  claim @ends_by(end)
  claim every source in setup.sources { @has(source, end - 1) and @has_fed(source, setup.machine) }
  claim every source: Source {
    every at in 0..end {
      if (old self).has(source, at) { @has(source, at) }
    }
  }

  claim every source: Source {
    every machine: MachineId {
      if (old self).has_fed(source, machine) { @has_fed(source, machine) }
    }
  }

  for source in setup.sources {
    @stints.get_or_insert(source, Stints { only_machine: setup.machine }).add(setup.machine, end)
  }
}

// Returns how far back from `position` none of these sources was used.
pub fn Usage.skip_back(self, sources: Set<Source>, position: Size) -> Size {
  claim result <= position
  claim every source in sources {
    every at in result..position { not @has(source, at) }
  }

  var nearest: Size = 0
  for source in sources {
    if @stints.get(source) is some(stints) { nearest = max(nearest, stints.skip_back(position)) }
  }

  nearest
}

// Returns how far on from `position`, up to `end`, none of these sources was used.
pub fn Usage.skip_forward(self, sources: Set<Source>, position: Size, end: Size) -> Size {
  proved require position <= end
  claim position <= result <= end
  claim every source in sources {
    every at in position..result { not @has(source, at) }
  }

  var nearest = end
  for source in sources {
    if @stints.get(source) is some(stints) { nearest = stints.skip_forward(position, nearest) }
  }

  nearest
}
