// What a board was made with.

pub type MachineId = u64
pub type ReelId = u64

// Something that could be the cause of a defect. Machines and reels are numbered separately.
pub type Source = machine(MachineId) | reel(ReelId)

// A machine with a set of reels loaded. The sources are the machine and each of those reels.
pub type Setup { pub readonly machine: MachineId, pub readonly sources: Set<Source> }
  claim @sources.has(:machine(@machine))
  claim every other: MachineId { other == @machine or not @sources.has(:machine(other)) }

// The sources are just this machine and these reels.
pub spec fn Setup.is_made_of(self, machine: MachineId, reels: [ReelId]) -> Bool {
  every source: Source {
    @sources.has(source) == match source {
      :machine(id) => id == machine
      :reel(id) => reels.has(id)
    }
  }
}

pub fn Setup.new(machine: MachineId, reels: [ReelId]) -> Setup {
  claim result.machine == machine and result.is_made_of(machine, reels)

  var sources = Set.of(reels.map(reel => Source.reel(reel)))
  sources.add(:machine(machine))
  Setup { machine, sources }
}

pub fn Setup.shares_source(self, other: Setup) -> Bool {
  claim result == any source in @sources { other.sources.has(source) }

  @sources.has_any(other.sources)
}
