// A place on the river has two shapes. Walks are followed in Points, which are measured down from a
// landmark, since only that says which branch a place is on. But a place is printed as a distance
// up from a landmark, as in "400 m above fork", so the report and the sheet use WrittenPoints.
import ./network { LandmarkId, Network, Stretch }

// A distance below the first landmark at or above the place.
pub data Point { landmark: LandmarkId, metres_below: Int = 0 }

// The point is a landmark, or lies short of the next one down. So each place has just one Point.
pub spec fn Point.is_on_map(self, network: Network) -> Bool {
  landmark = network.landmarks.get(Int(@landmark)) else return false
  @metres_below == 0
    or (landmark.outflow is some(id) and 0 < @metres_below < network.stretches[id].metres)
}

// A distance above the first landmark at or below the place. Above a fork it could be on any
// branch, so it's printed with a river's name or a `via`.
pub data WrittenPoint { landmark: LandmarkId, metres_above: Int }

pub fn WrittenPoint.on(stretch: Stretch, metres_above: Int) -> WrittenPoint {
  if metres_above == stretch.metres {
    return WrittenPoint { landmark: stretch.top, metres_above: 0 }
  }

  WrittenPoint { landmark: stretch.bottom, metres_above }
}
