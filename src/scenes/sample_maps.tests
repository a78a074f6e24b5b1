// The maps that several files of scenes use, each with the replies that a first NEXT gets on it.

//   1 ==== 2 ==== 3     The main road is doubled, and the depot is at 1.
//          |
//          4
pub const t_junction_map = """
  junction 1 0 0
  junction 2 1000 0
  junction 3 2000 0
  junction 4 1000 -1000
  depot 1
  road 1 2 main 1000
  road 2 3 main 1000
  road 2 4 local 1000
  """

// With 2000 kg at the depot, the first truck to ask gets the main road, and the second the side
// road.
pub const main_road_run = "1 RUN 240kg PLOW E3 U1"
pub const side_road_run = "1 RUN 60kg DRIVE E2 PLOW R4 U2"

//   1 ==== 2
pub const one_road_map = """
  junction 1 0 0
  junction 2 2000 0
  depot 1
  road 1 2 main 2000
  """

pub const one_road_run = "1 RUN 240kg PLOW E2 U1"

//   1 ==== 2 ==== 3
pub const two_roads_map = """
  junction 1 0 0
  junction 2 2000 0
  junction 3 4000 0
  depot 1
  road 1 2 main 2000
  road 2 3 main 2000
  """

pub const both_roads_run = "1 RUN 480kg PLOW E3 U1"
