# Notes

## Open questions about the spec
- **Which file format?** SPEC.md names none. The program reads and writes PLY, with `bone0`,
  `weight0` and so on as vertex properties, since PLY has no standard names for them.
- **What is "the console's bone limit"?** It's taken as the most bones that may move one vertex.
  A limit on the bones in one draw call would mean splitting the mesh, which the program doesn't do.
- **What is an "excluded surface"?** It's taken as the original's faces with a material that the
  user names.

## Rules that must always hold
1. Each vertex's weights total exactly 255.
2. No vertex is moved by more bones than the console allows.
3. A direct transfer never comes from a surface that faces the other way, or one that I excluded.
4. A direct transfer comes from the closest compatible point, as a plain search would find it.
5. Every vertex that was filled in is flagged, both in the mesh and in the list to inspect.
6. My simplified mesh keeps its shape and its other data, and my input files are never overwritten.
