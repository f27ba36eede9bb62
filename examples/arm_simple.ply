ply
format ascii 1.0
comment The same arm with fewer vertices. One at the elbow sticks out.
element vertex 16
property float x
property float y
property float z
property float s
property float t
element face 12
property list uchar int vertex_indices
end_header
0 1 1 0 0
0 -1 1 0 0.25
0 -1 -1 0 0.5
0 1 -1 0 0.75
4.5 1 1 0.45 0
4.5 -1 1 0.45 0.25
4.5 -1.5 -1.5 0.45 0.5
4.5 1 -1 0.45 0.75
7 1 1.1 0.7 0
7 -1 1.1 0.7 0.25
7 -1 -1 0.7 0.5
7 1 -1 0.7 0.75
10 1 1 1 0
10 -1 1 1 0.25
10 -1 -1 1 0.5
10 1 -1 1 0.75
4 0 1 5 4
4 1 2 6 5
4 2 3 7 6
4 3 0 4 7
4 4 5 9 8
4 5 6 10 9
4 6 7 11 10
4 7 4 8 11
4 8 9 13 12
4 9 10 14 13
4 10 11 15 14
4 11 8 12 15
