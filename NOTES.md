# Notes

## Open questions about the spec
There are none.

## Rules that must always hold
1. Each vertex's weights total exactly 255.
2. No vertex is moved by more bones than the console allows.
3. A direct transfer never comes from a surface that faces the other way, or from any material that
   I excluded, however many I list.
4. A direct transfer comes from the closest compatible point, as a plain search would find it.
5. Every vertex that was filled in is flagged, both in the mesh and in the list to inspect.
6. Whatever my simplified mesh has that the original doesn't supply comes out with the same name,
   type and values, apart from old bones, weights and flags.
7. My input files are never overwritten.

## Other rules
- The files are PLY, with `boneN` and `weightN` as vertex properties.
- The bone limit is for each vertex, and not for a draw call.
- An excluded surface is the original's faces with a `material_index` that the user names.
- A triangle faces the way that its winding says. The original's own normals are ignored.
- A triangle with no area is never a source, and doesn't count toward a normal, `doubt` or the
  default distance. It has none if its height is within both a hundredth of its length and a
  hundred-thousandth of its distance from the origin. Its length is its longest side, and its
  distance is its farthest corner's. Any other sliver can be a source, whichever way it faces.
- The original's quads are cut from their first corner, and the simplified mesh's from their lowest
  numbered one, unless the other diagonal avoids a half that faces backward or has no area.
- Of triangles that are exactly as close, the one with the lowest vertex numbers is the source.
  A loose vertex follows the nearest position that has a match, and its closest direct transfer. Of
  positions that are as near, it takes the one with the lowest numbered vertex.
- A missing or zero normal on the simplified mesh is worked out from its faces. Vertices in one spot
  share their faces for that, unless they face apart. A vertex whose own faces are back to back, to
  within about a degree, has no normal.
- The default distance is measured on all the faces that aren't excluded, however far off they are.
- A color channel is from 0 to 1 as a float, to 65535 as a `ushort`, and otherwise to 255. Colors are
  blended as stored, with no gamma conversion.
- If the original has colors but no alpha, the simplified mesh's `alpha` is kept with its own type
  and values, on filled vertices too. It's written just after `blue`, and is 255 if neither has one.
- If the original has no colors, none are written, and the simplified mesh's stay where they are.
- Weights and flags that the simplified mesh already has are replaced, and so is each color channel
  that the original has.
- The bone limit keeps the strongest bones. A tie goes to the lower number.
- Vertices at exactly the same position count as joined. A doubtful one copies the closest direct
  transfer among them, if there is one, and the lowest numbered if several are as close.
- A hole is filled from its rim inward and then smoothed 32 times, with nearer neighbors counting for
  more. In a hole that's dozens of edges wide, the fade is mostly near the middle.
- `doubt` names the closest surface within the distance limit, and is `too_far` if there's none.
- These are refused: a material to exclude that no face has, a face with more than four corners, a
  position or normal that isn't finite, and a vertex of an allowed face with no weight, a negative
  weight, or a bone or color that's out of range.
- Positions are searched as 32-bit floats, even if the file has doubles, so a mesh that's far from
  the origin loses detail. They're written unchanged.
- Names of properties and elements are written back byte for byte, and are the same only if their
  bytes are. A message shows a byte that isn't UTF-8 as U+FFFD.
- A text file needn't end with a newline.
- An input of over 512 KB is read in pieces, and the original's vertices twice. If its size or time
  changes while it's being read, the program exits with 2 and saves nothing.
- Each output is replaced whole, the report first. If the mesh then can't be saved, the new report
  stands beside the old mesh. An output can be a device, such as /dev/stdout, but not a named pipe.
