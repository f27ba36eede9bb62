# Notes

## Rules that must always hold
1. Each vertex's weights total exactly 255.
2. No vertex is moved by more bones than the console allows.
3. A direct transfer never comes from a surface that faces the other way, from a part that its
   vertex may not take from, or from any material that I excluded, however many I list and whatever
   the pairs say.
4. A direct transfer comes from the closest compatible point that its vertex may take from, as a
   plain search would find it. With `--close-seams` its color still does, and its weights are those
   of the closest direct transfer in its spot.
5. Every vertex that was filled in is flagged, both in the mesh and in the list to inspect.
6. Whatever my simplified mesh has that the original doesn't supply comes out with the same name,
   type and values, apart from old bones, weights and flags.
7. My input files are never overwritten.
8. With `--close-seams`, vertices in one spot have the same bones and weights, and no color changes.
   Holes and loose pieces get the same weights as without it.
9. A loose vertex has the color, weights, `lost_percent` and flag 4 of the position that it follows,
   and isn't smoothed. That's the nearest position whose closest direct transfer came from a part
   that the loose vertex may take from, or the nearest that has a match if there's none. Of
   positions that are as near, it's the one with the lowest numbered vertex.
10. Triangles with the same three positions always tie, whichever corner comes first and whichever
    way they wind. Of triangles that tie, the one with the lowest vertex numbers is the source.
    They're compared from the lowest up, and not in the order that they're listed. If it's listed in
    several parts that the vertex may take from, it counts as in the lowest of them.

## Other rules

### Reading
- These are refused: a material to exclude that no face has, a face with more than four corners, a
  position or normal that isn't finite, and a vertex of an allowed face with no weight, a negative
  weight, or a bone or color that's out of range.
- A pair is refused without `--parts`. Its numbers are decimal digits with no sign or space, and
  `any` is in lower case.
- A part whose faces are all excluded, or have no area, still counts as there. Their values have to
  be valid parts too, each one whole number.
- Positions are searched as 32-bit floats, even if the file has doubles, so a mesh that's far from
  the origin loses detail, and doubles that round to the same floats are in one spot. They're
  written unchanged.
- Names of properties and elements are written back byte for byte, and are the same only if their
  bytes are. A message shows a byte that isn't UTF-8 as U+FFFD.
- A text file needn't end with a newline.
- An input of over 512 KB is read in pieces. If its size or time changes while it's being read, the
  program exits with 2 and saves nothing.

### Matching
- A triangle faces the way that its winding says. The original's own normals are ignored.
- A triangle with no area is never a source, and doesn't count toward a normal, `doubt` or the
  default distance. It has none if its height is within both a hundredth of its length and a
  hundred-thousandth of its distance from the origin. Its length is its longest side, and its
  distance is its farthest corner's. Any other sliver can be a source, whichever way it faces.
- A triangle that's at most 0.0005 degrees past `--max-angle` is at the limit, and matches. One
  that's within 0.00001 degrees of edge-on is edge-on, and never does.
- The original's quads are cut from their first corner, and the simplified mesh's from their lowest
  numbered one, unless the other diagonal avoids a half that faces backward or has no area.
- A simplified face with no area still counts toward the parts that its corners may take from.
- A zero normal on the simplified mesh counts as missing. Vertices in one spot share their faces to
  work one out, unless their own faces' normals are 89 degrees or more apart, to three decimals. A
  vertex whose own faces are back to back, to within about a degree, has no normal.
- The default distance is measured on all the faces that aren't excluded, whatever their parts.
- Of surfaces that are exactly as close, `doubt` blames `excluded` first, then `other_part`, then
  `faces_away`. Without `--parts`, an excluded one that's farther by one rounding can come first
  too.

### Colors and weights
- A color channel is from 0 to 1 as a float, to 65535 as a `ushort`, and otherwise to 255. Colors
  are blended as stored, with no gamma conversion.
- Each color channel that the original has replaces the simplified mesh's. If it has no colors, the
  simplified mesh's stay where they are.
- If the original has colors but no alpha, the simplified mesh's `alpha` is kept on filled vertices
  too. It's written just after `blue`, and is 255 if neither has one.
- Of bones that are as strong, the bone limit keeps the one with the lower number.
- Flag 4 goes by `lost_percent` as the report rounds it, to one decimal.

### Holes and seams
- Vertices at exactly the same position count as joined. A doubtful one copies the closest direct
  transfer among them, if there is one, and the lowest numbered if several are as close.
- The 90 degrees past which a closed seam's vertex is listed as `faces_away` don't depend on
  `--max-angle`.
- A hole is filled from its rim inward and then smoothed 32 times, with nearer neighbors counting
  for more. In a hole that's dozens of edges wide, the fade is mostly near the middle.
