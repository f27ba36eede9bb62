ply
format ascii 1.0
comment An arm on bones 1 and 2, under a shield on bone 9 that has material 1.
element vertex 32
property float x
property float y
property float z
property uchar red
property uchar green
property uchar blue
property uchar bone0
property float weight0
property uchar bone1
property float weight1
element face 25
property list uchar int vertex_indices
property uchar material_index
end_header
0 1 1 40 80 200 1 1 2 0
0 -1 1 40 80 200 1 1 2 0
0 -1 -1 40 80 200 1 1 2 0
0 1 -1 40 80 200 1 1 2 0
2 1 1 40 80 200 1 1 2 0
2 -1 1 40 80 200 1 1 2 0
2 -1 -1 40 80 200 1 1 2 0
2 1 -1 40 80 200 1 1 2 0
4 1 1 40 80 200 1 0.75 2 0.25
4 -1 1 40 80 200 1 0.75 2 0.25
4 -1 -1 40 80 200 1 0.75 2 0.25
4 1 -1 40 80 200 1 0.75 2 0.25
5 1 1 230 180 150 1 0.5 2 0.5
5 -1 1 230 180 150 1 0.5 2 0.5
5 -1 -1 230 180 150 1 0.5 2 0.5
5 1 -1 230 180 150 1 0.5 2 0.5
6 1 1 230 180 150 1 0.25 2 0.75
6 -1 1 230 180 150 1 0.25 2 0.75
6 -1 -1 230 180 150 1 0.25 2 0.75
6 1 -1 230 180 150 1 0.25 2 0.75
8 1 1 230 180 150 1 0 2 1
8 -1 1 230 180 150 1 0 2 1
8 -1 -1 230 180 150 1 0 2 1
8 1 -1 230 180 150 1 0 2 1
10 1 1 230 180 150 1 0 2 1
10 -1 1 230 180 150 1 0 2 1
10 -1 -1 230 180 150 1 0 2 1
10 1 -1 230 180 150 1 0 2 1
6 -2 1.1 90 90 90 9 1 0 0
9 -2 1.1 90 90 90 9 1 0 0
9 2 1.1 90 90 90 9 1 0 0
6 2 1.1 90 90 90 9 1 0 0
4 0 1 5 4 0
4 1 2 6 5 0
4 2 3 7 6 0
4 3 0 4 7 0
4 4 5 9 8 0
4 5 6 10 9 0
4 6 7 11 10 0
4 7 4 8 11 0
4 8 9 13 12 0
4 9 10 14 13 0
4 10 11 15 14 0
4 11 8 12 15 0
4 12 13 17 16 0
4 13 14 18 17 0
4 14 15 19 18 0
4 15 12 16 19 0
4 16 17 21 20 0
4 17 18 22 21 0
4 18 19 23 22 0
4 19 16 20 23 0
4 20 21 25 24 0
4 21 22 26 25 0
4 22 23 27 26 0
4 23 20 24 27 0
4 28 29 30 31 1
