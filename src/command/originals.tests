// Original meshes that the tests of several subjects transfer from.
import /src/samples { colored, material, skinned }

pub const one_triangle = samples.text(skinned, "0 0 0 1 1, 10 0 0 1 1, 0 10 0 1 1", "0 1 2")

pub const painted_corners = samples.text(
  "{colored}, ushort bone0, float weight0",
  "0 0 0 200 0 0 7 1, 4 0 0 0 200 0 7 1, 0 4 0 0 0 200 7 1",
  "0 1 2",
)

// The corners of a level triangle for each pair of a height and a bone.
pub fn layers(heights: [(F64, Int)]) -> Text {
  heights.map(((z, bone)) => "0 0 {z} {bone} 1, 8 0 {z} {bone} 1, 0 8 {z} {bone} 1,").join("")
}

pub const three_parts = samples.text(
  skinned,
  layers([(0.0, 10), (1.0, 20), (2.0, 30)]),
  "0 1 2: 1, 3 4 5: 2, 6 7 8: 3",
  "ushort part",
)

// A red floor on bones 1 and 2, and a blue wall on bone 3 that has material 1.
pub const floor_and_wall = samples.text(
  "{colored}, int bone0, float weight0, int bone1, float weight1",
  "0 0 0 200 0 0 1 3 2 2, 8 0 0 200 0 0 1 3 2 2, 8 8 0 200 0 0 1 3 2 2, 0 8 0 200 0 0 1 3 2 2,"
    + "0 0 0 0 0 200 3 1 0 0, 0 8 0 0 0 200 3 1 0 0, 0 8 8 0 0 200 3 1 0 0, 0 0 8 0 0 200 3 1 0 0",
  "0 1 2 3: 0, 4 5 6 7: 1",
  material,
)
