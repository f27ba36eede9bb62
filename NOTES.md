# Notes

## Rules that must always hold
1. Each vertex's weights total exactly 255.
2. No vertex is moved by more bones than the console allows.
3. A direct transfer never comes from a surface that faces the other way, or from any material that
   I excluded, however many I list.
4. A direct transfer comes from the closest compatible point that its vertex may take from, as a
   plain search would find it. With `--close-seams` its color still does, and its weights are those
   of the closest direct transfer in its spot.
5. Every vertex that was filled in is flagged, both in the mesh and in the list to inspect.
6. Whatever my simplified mesh has that the original doesn't supply comes out with the same name,
   type and values, apart from old bones, weights and flags.
7. My input files are never overwritten.
8. With `--parts`, a direct transfer never comes from a part that its vertex may not take from, and
   is the closest compatible point in those that it may. A pair never lets an excluded face in.
9. Without `--parts`, a face's part changes nothing in either output, and costs no time.
10. With `--close-seams`, vertices in one spot have the same bones and weights, and no color changes.
    Holes and loose pieces get the same weights as without it.
11. Without `--close-seams`, each direct transfer keeps its own weights, and the option costs no time.
12. A loose vertex has the color and weights of the position that it follows.
13. Triangles with the same three positions always tie, whichever corner comes first and whichever
    way they wind.

## Other rules
- The files are PLY, with `boneN` and `weightN` as vertex properties.
- The bone limit is for each vertex, and not for a draw call.
- An excluded surface is the original's faces with a `material_index` that the user names.
- A triangle faces the way that its winding says. The original's own normals are ignored.
- A triangle with no area is never a source, and doesn't count toward a normal, `doubt` or the
  default distance. It has none if its height is within both a hundredth of its length and a
  hundred-thousandth of its distance from the origin. Its length is its longest side, and its
  distance is its farthest corner's. Any other sliver can be a source, whichever way it faces.
- A triangle that's at most 0.0005 degrees past `--max-angle` is at the limit, and matches. One
  that's within 0.00001 degrees of edge-on is edge-on, and never does.
- The original's quads are cut from their first corner, and the simplified mesh's from their lowest
  numbered one, unless the other diagonal avoids a half that faces backward or has no area.
- Of triangles that are exactly as close, the one with the lowest vertex numbers is the source.
  They're compared from the lowest up, and not in the order that they're listed. If it's listed in
  several parts that the vertex may take from, it counts as in the lowest of them.
- A loose vertex follows the nearest position whose closest direct transfer came from a part that
  the loose vertex may take from, or the nearest that has a match if there's none. Of positions that
  are as near, it takes the one with the lowest numbered vertex. It gets that transfer's color,
  weights, `lost_percent` and flag 4, and isn't smoothed.
- A vertex may take from whatever any simplified face with a corner at exactly its position takes
  from, even a face with no area. If there's no such face, it may take from every part.
- A part whose faces are all excluded, or have no area, still counts as there. Their values have to
  be valid parts too.
- A pair's numbers are decimal digits with no sign or space, and `any` is in lower case.
- A missing or zero normal on the simplified mesh is worked out from its faces. Vertices in one spot
  share their faces for that, unless their own faces' normals are 89 degrees or more apart, to three
  decimals. A vertex whose own faces are back to back, to within about a degree, has no normal.
- The default distance is measured on all the faces that aren't excluded, however far off they are,
  and whatever their parts.
- A color channel is from 0 to 1 as a float, to 65535 as a `ushort`, and otherwise to 255. Colors are
  blended as stored, with no gamma conversion.
- If the original has colors but no alpha, the simplified mesh's `alpha` is kept with its own type
  and values, on filled vertices too. It's written just after `blue`, and is 255 if neither has one.
- If the original has no colors, none are written, and the simplified mesh's stay where they are.
- Weights and flags that the simplified mesh already has are replaced, and so is each color channel
  that the original has.
- The bone limit keeps the strongest bones. A tie goes to the lower number.
- Flag 4 is set just when `lost_percent`, rounded to one decimal as in the report, is over 10.0.
- Vertices at exactly the same position count as joined. A doubtful one copies the closest direct
  transfer among them, if there is one, and the lowest numbered if several are as close.
- With `--close-seams`, every vertex there takes that transfer's weights, `lost_percent` and flag 4.
  A direct one stays direct, unless its weights change and that transfer's triangle is turned more
  than 90 degrees from its normal, whatever `--max-angle` is. Its seam is then closed all the same,
  and it's listed as `filled`, with `faces_away`. A square edge can be just past a right angle, so
  some of those are listed too.
- A hole is filled from its rim inward and then smoothed 32 times, with nearer neighbors counting for
  more. In a hole that's dozens of edges wide, the fade is mostly near the middle. A fill crosses
  the borders between parts.
- `doubt` names the closest surface within the distance limit, and is `too_far` if there's none.
  It's `other_part` for one that isn't excluded and that the vertex may not take from, whichever way
  that faces. Of surfaces that are exactly as close, `excluded` comes first, then `other_part`, then
  `faces_away`. Without `--parts`, an excluded one that's farther by one rounding can come first too.
- These are refused: a material to exclude that no face has, a face with more than four corners, a
  position or normal that isn't finite, and a vertex of an allowed face with no weight, a negative
  weight, or a bone or color that's out of range.
- So are a pair without `--parts`, a pair that names a part that its mesh lacks, and a simplified
  part with no pair whose number the original lacks. Both meshes' faces need the property that
  `--parts` names, as one whole number from 0 to 65535.
- Positions are searched as 32-bit floats, even if the file has doubles, so a mesh that's far from
  the origin loses detail, and doubles that round to the same floats are in one spot. They're written
  unchanged.
- Names of properties and elements are written back byte for byte, and are the same only if their
  bytes are. A message shows a byte that isn't UTF-8 as U+FFFD.
- A text file needn't end with a newline.
- An input of over 512 KB is read in pieces, and the original's vertices twice. If its size or time
  changes while it's being read, the program exits with 2 and saves nothing.
- Each output is replaced whole, the report first. If the mesh then can't be saved, the new report
  stands beside the old mesh. An output can be a device, such as /dev/stdout, but not a named pipe.
