ply
format ascii 1.0
comment The fronts of two legs that nearly touch. Each is a part, on the bone of the same number.
element vertex 8
property float x
property float y
property float z
property uchar bone0
property float weight0
element face 2
property list uchar int vertex_indices
property uchar limb
end_header
-2 0 0 1 1
-0.05 0 0 1 1
-0.05 8 0 1 1
-2 8 0 1 1
0.05 0 0 2 1
2 0 0 2 1
2 8 0 2 1
0.05 8 0 2 1
4 0 1 2 3 1
4 4 5 6 7 2
