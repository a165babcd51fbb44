// A small river for tests, with a fork above a fork. demo.tests has README.md's longer one.
//
//     source --500-- weir --400-- fork --300-- mill --200-- quay    Alder
//                                /
//        spring --250-- pool --100                                  Otter
//                      /
//            pipe --50                                              Drain
import time
import ./network { LandmarkId, Network, StretchId }
import ./river_map

pub const map = """
  river,from,to,metres
  Alder,source,weir,500
  Alder,weir,fork,400
  Alder,fork,mill,300
  Alder,mill,quay,200
  Otter,spring,pool,250
  Otter,pool,fork,100
  Drain,pipe,pool,50
  """

pub fn river() -> Network { river_map.read(map, mouths: 1) }

pub fn landmark(name: Str) -> LandmarkId { river().find(name) else panic("no {name}") }

pub const today = time.Date { year: 2027, month: 1, day: 9 }

pub fn stretch_below(name: Str) -> StretchId {
  river().landmarks[landmark(name)].outflow else panic("{name} is a mouth")
}
