// Joins stretches end to end into rivers. At a fork, the branch with the same name carries on.
import ./network { LandmarkId, Network, Stretch, StretchId }

// `start` is how far the stretch's bottom is above the river's.
pub data Section { stretch: StretchId, start: Int }

// The sections run upstream.
pub data River { name: Text, sections: List<Section> = [], metres: Int = 0 }

// Each river comes after the one that it flows into.
pub fn list(network: Network) -> List<River> {
  // Relies on each stretch coming after the one below it.
  var rivers = List<River>(), river_of = Map<StretchId, Int>()
  for id: StretchId, stretch in network.stretches {
    if network.landmarks[stretch.bottom].outflow is some(below)
        and network.stretches[below].is_same_river(stretch) {
      river_of[id] = river_of.get(below) else panic("the stretch below came first")
    } else {
      river_of[id] = rivers.size
      rivers.push(River { name: stretch.river })
    }

    edit river = rivers[river_of[id]]
    river.sections.push(Section { stretch: id, start: river.metres })
    river.metres += stretch.metres
  }

  rivers
}

// A place on a river, as a distance upstream of the landmark at or below it.
pub data Spot { landmark: LandmarkId, metres_above: Int }

pub fn Spot.on(stretch: Stretch, metres_above: Int) -> Spot {
  if metres_above == stretch.metres { return Spot { landmark: stretch.top, metres_above: 0 } }
  Spot { landmark: stretch.bottom, metres_above }
}

pub fn River.spot(self, network: Network, position: Int) -> Spot {
  require 0 <= position <= @metres

  section = @sections[@sections.partition_point(section => section.start <= position) - 1]
  Spot.on(network.stretches[section.stretch], position - section.start)
}
