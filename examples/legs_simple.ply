ply
format ascii 1.0
comment A corner of part 1 strays over the other leg, which is part 5 here.
element vertex 6
property float x
property float y
property float z
element face 2
property list uchar int vertex_indices
property uchar limb
end_header
-1 0 0
0.08 7 0
-2 8 0
1 0 0
2 8 0
0.05 8 0
3 0 1 2 1
3 3 4 5 5
