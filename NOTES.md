# Notes

## Open questions about the spec
- **Which file format?** SPEC.md names none. The program reads and writes PLY, with `bone0`,
  `weight0` and so on as vertex properties, since PLY has no standard names for them.
- **What is "the console's bone limit"?** It's taken as the most bones that may move one vertex.
  A limit on the bones in one draw call would mean splitting the mesh, which the program doesn't do.
- **What is an "excluded surface"?** It's taken as the original's faces with a material that the
  user names.
- **How thin may a source be?** A sliver that six digits' rounding could have made is left out (see
  below). With fewer digits, as with four decimals or very near the origin, one that closes a
  T-junction can still face the wrong way and be a source, with no flag. Leaving out every sliver
  would stop that, but would lose real spears and strands of hair.
- **Should the default distance ignore strays?** One far-off triangle stretches the diagonal, and a
  vertex that sticks far out is then a direct transfer, with no flag. `--max-distance` avoids it.
- **Should a text file have to end with a newline?** It needn't, so one that's cut inside its very
  last number is accepted, with a wrong corner or material on its last face.
- **Should a wide hole fade evenly?** Across 100 edges, nearly all of the fade is in the middle 20.
  It's all flagged. An even fade would take many more passes.
- **Should the simplified mesh keep its alpha if the original has none?** It's replaced with 255.
- **Should the report wait for the mesh?** If the mesh can't be saved, the exit code is 3, but the
  old report is gone. Saving both or neither would need a journal beside them.

## Rules that must always hold
1. Each vertex's weights total exactly 255.
2. No vertex is moved by more bones than the console allows.
3. A direct transfer never comes from a surface that faces the other way, or one that I excluded.
4. A direct transfer comes from the closest compatible point, as a plain search would find it.
5. Every vertex that was filled in is flagged, both in the mesh and in the list to inspect.
6. My simplified mesh keeps its shape and its other data, and my input files are never overwritten.

## Other rules
- A triangle faces the way that its winding says. The original's own normals are ignored.
- A triangle with no area is never a source, and doesn't count toward a normal, `doubt` or the
  default distance. It has none if its height is within both a hundredth of its length and a
  hundred-thousandth of its distance from the origin.
- The original's quads are cut from their first corner, and the simplified mesh's from their lowest
  numbered one, unless the other diagonal avoids a half that faces backward or has no area.
- Of triangles that are exactly as close, the one with the lowest vertex numbers is the source.
  A loose vertex follows the nearest position that has a match, and its closest direct transfer. Of
  positions that are as near, it takes the one with the lowest numbered vertex.
- A missing or zero normal on the simplified mesh is worked out from its faces. Vertices in one spot
  share their faces for that, unless they face apart. A vertex whose own faces are back to back, to
  within about a degree, has no normal.
- The default distance is measured on the faces that aren't excluded.
- A color channel is from 0 to 1 as a float, to 65535 as a `ushort`, and otherwise to 255. Colors are
  blended as stored, with no gamma conversion, and a missing alpha is 255.
- If the original has no colors, none are written, and the simplified mesh keeps its own.
- Colors, weights and flags that the simplified mesh already has are replaced.
- The bone limit keeps the strongest bones. A tie goes to the lower number.
- Vertices at exactly the same position count as joined. A doubtful one copies the closest direct
  transfer among them, if there is one, and the lowest numbered if several are as close.
- A hole is filled from its rim inward and then smoothed 32 times, with nearer neighbors counting for
  more. In a hole that's dozens of edges wide, the fade is mostly near the middle.
- `doubt` names the closest surface within the distance limit, and is `too_far` if there's none.
- These are refused: a material to exclude that no face has, a face with more than four corners, a
  position or normal that isn't finite, and a vertex of an allowed face with no weight, a negative
  weight, or a bone or color that's out of range.
- Positions are searched as 32-bit floats, even if the file has doubles, so a mesh that's far from
  the origin loses detail. They're written unchanged.
- In the name of a property or an element, a byte that isn't UTF-8 is written as U+FFFD.
- An input of over 512 KB is read in pieces, and the original's vertices twice. If its size or time
  changes while it's being read, the program exits with 2 and saves nothing.
- Each output is replaced whole, the report first. If the mesh then can't be saved, the new report
  stands beside the old mesh. An output can be a device, such as /dev/stdout, but not a named pipe.
