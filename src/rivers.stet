// Joins stretches end to end into rivers. At a fork, the branch with the same name carries on.
import ./network { Network, StretchId, carries_on, has_one_main_branch }
import ./points { WrittenPoint }

// `start` is how far the stretch's bottom is above the river's.
pub data Section { stretch: StretchId, start: Int }

// The sections run upstream.
pub data River { name: Text, sections: List<Section> = [], metres: Int = 0 }

// How far the section's top is above the river's bottom.
pub spec fn Section.end(self, network: Network) -> Int {
  @start + (network.stretches.get(Int(@stretch))?.metres else 0)
}

// The sections fill the river from end to end, and no two overlap.
pub spec fn River.is_laid_out(self, network: Network) -> Bool {
  @sections.first()?.start == 0
    and @sections[@sections.size - 1].end(network) == @metres
    and every at, section in @sections {
      Int(section.stretch) < network.stretches.size
        and section.start >= 0
        and section.end(network) <= @metres
        and (at == 0 or @sections[at - 1].end(network) == section.start)
        and every lower in @sections[..at] { lower.end(network) <= section.start }
    }
}

// Each section carries on from the one before, and the first carries on from nothing.
pub spec fn River.is_unbroken(self, network: Network) -> Bool {
  every at, section in @sections {
    if at > 0 {
      carries_on(network, @sections[at - 1].stretch, section.stretch)
    } else {
      every lower: StretchId, _ in network.stretches {
        not carries_on(network, lower, section.stretch)
      }
    }
  }
}

// How many times the stretch appears in the rivers.
pub spec fn appearances(rivers: [River], stretch: Int) -> Int {
  rivers.sum(river => river.sections.count(section => Int(section.stretch) == stretch))
}

// Each river comes after the one that it flows into.
pub fn list(network: Network) -> List<River> {
  claim every river in result { river.is_laid_out(network) }
  claim if has_one_main_branch(network) {
    every river in result { river.is_unbroken(network) }
  }

  // No stretch is left out, and none is listed twice.
  claim every stretch in 0..network.stretches.size { appearances(result, stretch) == 1 }

  // Relies on each stretch coming after the one below it.
  var rivers = List<River>(), river_of = Map<StretchId, Int>()
  for id: StretchId, stretch in network.stretches {
    invariant every river in rivers { river.is_laid_out(network) }
    invariant every river in rivers {
      every section in river.sections { Int(section.stretch) < Int(id) }
    }

    invariant every done, at in river_of {
      0 <= at < rivers.size and any section in rivers[at].sections { section.stretch == done }
    }

    invariant if has_one_main_branch(network) {
      every river in rivers { river.is_unbroken(network) }
    }

    invariant every other: Int {
      appearances(rivers, other) == if 0 <= other < Int(id) { 1 } else { 0 }
    }

    if network.landmarks[stretch.bottom].outflow is some(below)
        and network.stretches[below].is_same_river(stretch) {
      river_of[id] = river_of.get(below) else panic("the stretch below came first")
      proof main_branch_extends(network, rivers[river_of[id]], below, id)
    } else {
      river_of[id] = rivers.size
      rivers.push(River { name: stretch.river })
    }

    edit river = rivers[river_of[id]]
    river.sections.push(Section { stretch: id, start: river.metres })
    river.metres += stretch.metres
  }

  rivers
}

// The stretch below a main branch is the last of its river so far, since no other branch can have
// carried on from it.
proof fn main_branch_extends(network: Network, river: River, below: StretchId, branch: StretchId) {
  require carries_on(network, below, branch)
  require any section in river.sections { section.stretch == below }
  require every section in river.sections { section.stretch != branch }
  claim if has_one_main_branch(network) and river.is_unbroken(network) {
    river.sections[river.sections.size - 1].stretch == below
  }
}

// The index of the highest section that starts at or below the position.
pub fn River.section_at(self, position: Int) -> Int {
  @sections.partition_point(section => section.start <= position) - 1
}

pub fn River.written_point(self, network: Network, position: Int) -> WrittenPoint {
  require 0 <= position <= @metres

  section = @sections[@section_at(position)]
  WrittenPoint.on(network.stretches[section.stretch], position - section.start)
}
