// A branching river: landmarks, joined by stretches. Water leaves a landmark by at most one
// stretch, so there's one way down from anywhere, and a choice going up wherever several stretches
// arrive.
import ./names { name_key }
import ./shorthand { Distance }

pub type LandmarkId = index of Network.landmarks
pub type StretchId = index of Network.stretches

pub data Landmark { name: Text, outflow: StretchId? = none, inflows: List<StretchId> = [] }

// Leads from a stretch's top to the landmark that's this many stretches downstream.
pub data Shortcut { to: LandmarkId, stretches: Int }

pub data Stretch {
  river: Text,
  top: LandmarkId,
  bottom: LandmarkId,
  metres: Distance,
  shortcut: Shortcut,
}

pub type Network {
  pub readonly landmarks: List<Landmark> = [],
  pub readonly stretches: List<Stretch> = [],
  by_name: Map<Text, LandmarkId> = Map(),
}
  // A landmark comes after all those below it, so no river runs in a circle.
  claim every stretch in @stretches {
    stretch.bottom < stretch.top and Int(stretch.top) < @landmarks.size
  }

  // The stretches and the landmarks agree on what joins what.
  claim every id: StretchId, stretch in @stretches {
    @landmarks[stretch.top].outflow == id and @landmarks[stretch.bottom].inflows.has(id)
  }
  claim every id: LandmarkId, landmark in @landmarks {
    if landmark.outflow is some(outflow) {
      Int(outflow) < @stretches.size and @stretches[outflow].top == id
    }
  }
  claim every id: LandmarkId, landmark in @landmarks {
    every inflow in landmark.inflows {
      Int(inflow) < @stretches.size and @stretches[inflow].bottom == id
    }
  }

  // No stretch is listed twice, which would make a fork where there's none.
  claim every landmark in @landmarks {
    every i in 0..landmark.inflows.size {
      every j in 0..i { landmark.inflows[j] < landmark.inflows[i] }
    }
  }

  // A shortcut leads to its stretch's bottom, or to where two more lead from there.
  claim every stretch in @stretches { stretch.shortcut.to <= stretch.bottom }
  claim every stretch in @stretches {
    stretch.shortcut.to == stretch.bottom
      or (@landmarks[stretch.bottom].outflow is some(first)
        and @landmarks[@stretches[first].shortcut.to].outflow is some(second)
        and stretch.shortcut.to == @stretches[second].shortcut.to)
  }

  claim every _, id in @by_name { Int(id) < @landmarks.size }

pub fn Network.new() -> Network { Network {} }

// Adds a landmark that no stretch joins yet.
fn Network.add_landmark(edit self, name: Str) -> LandmarkId {
  @landmarks.push(Landmark { name })
  id = LandmarkId.at(@landmarks, @landmarks.size - 1)
  @by_name[name_key(name)] = id
  id
}

// Adds the lowest landmark of a river system.
pub fn Network.add_mouth(edit self, name: Str) -> LandmarkId { @add_landmark(name) }

fn Network.shortcut_from(self, at: LandmarkId) -> Shortcut? {
  @stretches[try @landmarks[at].outflow].shortcut
}

// The shortcut for a new stretch. If the next two are equally long, it takes them in. So shortcuts
// span 1, 3, 7, 15... stretches, and a way down n stretches takes about log n steps.
fn Network.shortcut_through(self, bottom: LandmarkId) -> Shortcut {
  if @shortcut_from(bottom) is some(first)
      and @shortcut_from(first.to) is some(second)
      and first.stretches == second.stretches {
    return Shortcut { to: second.to, stretches: 1 + first.stretches + second.stretches }
  }

  Shortcut { to: bottom, stretches: 1 }
}

// Adds a landmark, and the stretch that runs from it down to `bottom`.
pub fn Network.add_above(
  edit self,
  bottom: LandmarkId,
  name: Str,
  river: Str,
  metres: Distance,
) -> LandmarkId {
  require Int(bottom) < @landmarks.size

  shortcut = @shortcut_through(bottom)
  top = @add_landmark(name)
  @stretches.push(Stretch { river, top, bottom, metres, shortcut })
  id = StretchId.at(@stretches, @stretches.size - 1)
  @landmarks[top].outflow = id
  @landmarks[bottom].inflows.push(id)
  top
}

pub fn Network.find(self, name: Str) -> LandmarkId? { @by_name.get(name_key(name)) }

// Whether the water at `from` is at `to`, or will pass it.
pub spec fn flows_to(network: Network, from: LandmarkId, to: LandmarkId) -> Bool {
  decreases Int(from)
  claim if result { to <= from }

  if from == to { return true }
  outflow = network.landmarks.get(Int(from))?.outflow else return false
  flows_to(network, network.stretches[outflow].bottom, to)
}

pub fn Network.is_at_or_above(self, upper: LandmarkId, lower: LandmarkId) -> Bool {
  claim result == flows_to(self, upper, lower)

  var at = upper
  while at > lower {
    outflow = @landmarks[at].outflow else return false
    stretch = @stretches[outflow]
    proof shortcut_flows(self, at)
    proof flows_through(self, at, stretch.shortcut.to, lower)
    at = if stretch.shortcut.to >= lower { stretch.shortcut.to } else { stretch.bottom }
  }

  at == lower
}

// There's one way down, so water that passes a landmark then goes just where that one's does.
pub proof fn flows_through(
  network: Network,
  from: LandmarkId,
  through: LandmarkId,
  to: LandmarkId,
) {
  require flows_to(network, from, through)
  claim if to <= through {
    flows_to(network, from, to) == flows_to(network, through, to)
  }

  decreases Int(from)

  if from != through and network.landmarks.get(Int(from))?.outflow is some(outflow) {
    flows_through(network, network.stretches[outflow].bottom, through, to)
  }
}

// Water reaches a fork by just one of its branches.
pub proof fn one_branch_flows(
  network: Network,
  from: LandmarkId,
  one: StretchId,
  other: StretchId,
) {
  require Int(one) < network.stretches.size, Int(other) < network.stretches.size, one != other

  spec first = network.stretches[one]
  spec second = network.stretches[other]

  require first.bottom == second.bottom, flows_to(network, from, first.top)

  claim not flows_to(network, from, second.top)
}

// A shortcut never leaves the water's own way down.
proof fn shortcut_flows(network: Network, from: LandmarkId) {
  claim if network.landmarks.get(Int(from))?.outflow is some(outflow) {
    flows_to(network, from, network.stretches[outflow].shortcut.to)
  }

  decreases Int(from)

  if network.landmarks.get(Int(from))?.outflow is some(outflow) {
    spec stretch = network.stretches[outflow]
    if network.landmarks[stretch.bottom].outflow is some(first) {
      spec middle = network.stretches[first].shortcut.to
      shortcut_flows(network, stretch.bottom)
      shortcut_flows(network, middle)
      flows_through(network, stretch.bottom, middle, stretch.shortcut.to)
    }
  }
}

pub fn Stretch.is_same_river(self, other: Stretch) -> Bool {
  name_key(@river) == name_key(other.river)
}

// Whether `upper` flows straight into `lower`, under the same name.
pub spec fn carries_on(network: Network, lower: StretchId, upper: StretchId) -> Bool {
  network.stretches.get(Int(lower)) is some(below)
    and network.stretches.get(Int(upper)) is some(above)
    and above.bottom == below.top
    and above.is_same_river(below)
}

// Each river system has one landmark that no stretch flows from.
pub spec fn mouth_count(network: Network) -> Int {
  network.landmarks.count(landmark => landmark.outflow is none)
}

// At each fork, at most one branch has the name of the river below.
pub spec fn has_one_main_branch(network: Network) -> Bool {
  every lower: StretchId, _ in network.stretches {
    every one: StretchId, _ in network.stretches {
      every other: StretchId, _ in network.stretches {
        if carries_on(network, lower, one) and carries_on(network, lower, other) { one == other }
      }
    }
  }
}
