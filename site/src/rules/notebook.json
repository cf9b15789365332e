{
"ribbon":[[0,0,0,0,3,0],[0,0,0,2,2,0],[0,0,0,4,1,0],[0,0,0,0,1,1],[0,0,0,2,0,1],[0,0,3,1,2,0],[0,0,3,3,1,0],[0,0,3,1,0,1],[2,1,2,1,2,0],[4,0,2,1,0,1],[2,1,2,3,1,0],[4,0,2,1,2,0],[4,0,2,3,1,0],[0,2,2,1,0,1],[0,2,2,1,2,0],[2,1,2,1,0,1],[0,2,2,3,1,0],[4,2,1,1,2,0],[4,2,1,3,1,0],[0,4,1,1,2,0],[2,3,1,1,0,1],[0,4,1,3,1,0],[2,3,1,1,2,0],[4,2,1,1,0,1],[2,3,1,3,1,0],[0,4,1,1,0,1],[4,4,0,1,2,0],[4,4,0,3,1,0],[0,6,0,1,2,0],[2,5,0,1,0,1],[0,6,0,3,1,0],[2,5,0,1,2,0],[4,4,0,1,0,1],[2,5,0,3,1,0],[0,6,0,1,0,1],[0,0,6,0,0,1],[0,0,6,0,2,0],[0,0,6,2,1,0],[0,0,6,4,0,0],[4,0,5,0,2,0],[4,0,5,2,1,0],[4,0,5,4,0,0],[0,2,5,0,2,0],[2,1,5,0,0,1],[0,2,5,2,1,0],[2,1,5,0,2,0],[4,0,5,0,0,1],[0,2,5,4,0,0],[2,1,5,2,1,0],[2,1,5,4,0,0],[0,2,5,0,0,1],[0,4,4,0,2,0],[2,3,4,0,0,1],[0,4,4,2,1,0],[2,3,4,0,2,0],[4,2,4,0,0,1],[0,4,4,4,0,0],[2,3,4,2,1,0],[4,2,4,0,2,0],[2,3,4,4,0,0],[4,2,4,2,1,0],[4,2,4,4,0,0],[0,4,4,0,0,1],[2,5,3,0,2,0],[4,4,3,0,0,1],[2,5,3,2,1,0],[4,4,3,0,2,0],[2,5,3,4,0,0],[4,4,3,2,1,0],[4,4,3,4,0,0],[0,6,3,0,0,1],[0,6,3,0,2,0],[2,5,3,0,0,1],[0,6,3,2,1,0],[0,6,3,4,0,0],[2,7,2,0,2,0],[4,6,2,0,0,1],[2,7,2,2,1,0],[4,6,2,0,2,0],[2,7,2,4,0,0],[4,6,2,2,1,0],[4,6,2,4,0,0],[0,8,2,0,0,1],[0,8,2,0,2,0],[2,7,2,0,0,1],[0,8,2,2,1,0],[0,8,2,4,0,0],[2,9,1,0,2,0],[4,8,1,0,0,1],[2,9,1,2,1,0],[4,8,1,0,2,0],[2,9,1,4,0,0],[4,8,1,2,1,0],[4,8,1,4,0,0],[0,10,1,0,0,1],[0,10,1,0,2,0],[2,9,1,0,0,1],[0,10,1,2,1,0],[0,10,1,4,0,0],[4,10,0,0,0,1],[4,10,0,0,2,0],[4,10,0,2,1,0],[4,10,0,4,0,0],[0,0,9,1,1,0],[0,0,9,3,0,0],[4,0,8,1,1,0],[4,0,8,3,0,0],[0,2,8,1,1,0],[0,2,8,3,0,0],[2,1,8,1,1,0],[2,1,8,3,0,0],[0,4,7,1,1,0],[0,4,7,3,0,0],[2,3,7,1,1,0],[2,3,7,3,0,0],[4,2,7,1,1,0],[4,2,7,3,0,0],[4,4,6,1,1,0],[4,4,6,3,0,0],[0,6,6,1,1,0],[0,6,6,3,0,0],[2,5,6,1,1,0],[2,5,6,3,0,0],[0,8,5,1,1,0],[0,8,5,3,0,0],[2,7,5,1,1,0],[2,7,5,3,0,0],[4,6,5,1,1,0],[4,6,5,3,0,0],[2,9,4,1,1,0],[2,9,4,3,0,0],[4,8,4,1,1,0],[4,8,4,3,0,0],[0,10,4,1,1,0],[0,10,4,3,0,0],[4,10,3,1,1,0],[4,10,3,3,0,0],[0,0,12,0,1,0],[0,0,12,2,0,0],[2,1,11,0,1,0],[2,1,11,2,0,0],[4,0,11,0,1,0],[4,0,11,2,0,0],[0,2,11,0,1,0],[0,2,11,2,0,0],[0,4,10,0,1,0],[0,4,10,2,0,0],[2,3,10,0,1,0],[2,3,10,2,0,0],[4,2,10,0,1,0],[4,2,10,2,0,0],[0,6,9,0,1,0],[0,6,9,2,0,0],[2,5,9,0,1,0],[2,5,9,2,0,0],[4,4,9,0,1,0],[4,4,9,2,0,0],[4,6,8,0,1,0],[4,6,8,2,0,0],[0,8,8,0,1,0],[0,8,8,2,0,0],[2,7,8,0,1,0],[2,7,8,2,0,0],[0,10,7,0,1,0],[0,10,7,2,0,0],[2,9,7,0,1,0],[2,9,7,2,0,0],[4,8,7,0,1,0],[4,8,7,2,0,0],[4,10,6,0,1,0],[4,10,6,2,0,0],[0,0,15,1,0,0],[4,0,14,1,0,0],[0,2,14,1,0,0],[2,1,14,1,0,0],[0,4,13,1,0,0],[2,3,13,1,0,0],[4,2,13,1,0,0],[0,6,12,1,0,0],[2,5,12,1,0,0],[4,4,12,1,0,0],[0,8,11,1,0,0],[2,7,11,1,0,0],[4,6,11,1,0,0],[4,8,10,1,0,0],[0,10,10,1,0,0],[2,9,10,1,0,0],[4,10,9,1,0,0],[0,0,18,0,0,0],[0,2,17,0,0,0],[2,1,17,0,0,0],[4,0,17,0,0,0],[0,4,16,0,0,0],[2,3,16,0,0,0],[4,2,16,0,0,0],[4,4,15,0,0,0],[0,6,15,0,0,0],[2,5,15,0,0,0],[4,6,14,0,0,0],[0,8,14,0,0,0],[2,7,14,0,0,0],[2,9,13,0,0,0],[4,8,13,0,0,0],[0,10,13,0,0,0],[4,10,12,0,0,0]],
"muslin":[[0,9,11,0,0,0],[2,8,11,0,0,0],[2,10,10,0,0,0],[4,7,11,0,0,0],[4,9,10,0,0,0],[0,7,12,0,0,0],[2,6,12,0,0,0],[4,5,12,0,0,0],[0,5,13,0,0,0],[2,4,13,0,0,0],[4,3,13,0,0,0],[0,3,14,0,0,0],[2,2,14,0,0,0],[4,1,14,0,0,0],[0,1,15,0,0,0],[2,0,15,0,0,0],[2,10,7,1,0,0],[4,9,7,1,0,0],[0,9,8,1,0,0],[2,8,8,1,0,0],[4,7,8,1,0,0],[0,7,9,1,0,0],[2,6,9,1,0,0],[4,5,9,1,0,0],[0,5,10,1,0,0],[2,4,10,1,0,0],[4,3,10,1,0,0],[0,3,11,1,0,0],[2,2,11,1,0,0],[4,1,11,1,0,0],[0,1,12,1,0,0],[2,0,12,1,0,0],[2,10,4,0,1,0],[2,10,4,2,0,0],[4,9,4,0,1,0],[4,9,4,2,0,0],[0,9,5,0,1,0],[0,9,5,2,0,0],[2,8,5,0,1,0],[2,8,5,2,0,0],[4,7,5,0,1,0],[4,7,5,2,0,0],[0,7,6,0,1,0],[0,7,6,2,0,0],[2,6,6,0,1,0],[2,6,6,2,0,0],[4,5,6,0,1,0],[4,5,6,2,0,0],[0,5,7,0,1,0],[0,5,7,2,0,0],[2,4,7,0,1,0],[2,4,7,2,0,0],[4,3,7,0,1,0],[4,3,7,2,0,0],[0,3,8,0,1,0],[0,3,8,2,0,0],[2,2,8,0,1,0],[2,2,8,2,0,0],[4,1,8,0,1,0],[4,1,8,2,0,0],[0,1,9,0,1,0],[0,1,9,2,0,0],[2,0,9,0,1,0],[2,0,9,2,0,0],[2,10,1,1,1,0],[2,10,1,3,0,0],[4,9,1,1,1,0],[4,9,1,3,0,0],[0,9,2,1,1,0],[0,9,2,3,0,0],[2,8,2,1,1,0],[2,8,2,3,0,0],[4,7,2,1,1,0],[4,7,2,3,0,0],[0,7,3,1,1,0],[0,7,3,3,0,0],[2,6,3,1,1,0],[2,6,3,3,0,0],[4,5,3,1,1,0],[4,5,3,3,0,0],[0,5,4,1,1,0],[0,5,4,3,0,0],[2,4,4,1,1,0],[2,4,4,3,0,0],[4,3,4,1,1,0],[4,3,4,3,0,0],[0,3,5,1,1,0],[0,3,5,3,0,0],[2,2,5,1,1,0],[2,2,5,3,0,0],[4,1,5,1,1,0],[4,1,5,3,0,0],[0,1,6,1,1,0],[0,1,6,3,0,0],[2,0,6,1,1,0],[2,0,6,3,0,0],[0,7,0,0,0,1],[0,7,0,0,2,0],[2,6,0,0,0,1],[0,7,0,2,1,0],[2,6,0,0,2,0],[4,5,0,0,0,1],[0,7,0,4,0,0],[2,6,0,2,1,0],[4,5,0,0,2,0],[2,6,0,4,0,0],[4,5,0,2,1,0],[4,5,0,4,0,0],[0,5,1,0,0,1],[0,5,1,0,2,0],[2,4,1,0,0,1],[0,5,1,2,1,0],[0,5,1,4,0,0],[2,4,1,0,2,0],[4,3,1,0,0,1],[2,4,1,2,1,0],[4,3,1,0,2,0],[2,4,1,4,0,0],[4,3,1,2,1,0],[4,3,1,4,0,0],[0,3,2,0,0,1],[0,3,2,0,2,0],[2,2,2,0,0,1],[0,3,2,2,1,0],[0,3,2,4,0,0],[2,2,2,0,2,0],[4,1,2,0,0,1],[2,2,2,2,1,0],[4,1,2,0,2,0],[2,2,2,4,0,0],[4,1,2,2,1,0],[4,1,2,4,0,0],[0,1,3,0,0,1],[0,1,3,0,2,0],[2,0,3,0,0,1],[0,1,3,2,1,0],[2,0,3,0,2,0],[0,1,3,4,0,0],[2,0,3,2,1,0],[2,0,3,4,0,0],[0,1,0,1,2,0],[2,0,0,1,0,1],[0,1,0,3,1,0],[2,0,0,1,2,0],[2,0,0,3,1,0],[0,1,0,1,0,1]],
"bells":[[0,0,1,0,3,0],[0,0,1,2,2,0],[0,0,1,4,1,0],[0,0,1,0,1,1],[0,0,1,2,0,1],[2,1,0,0,3,0],[4,0,0,0,1,1],[0,2,0,0,3,0],[2,1,0,0,1,1],[0,2,0,2,2,0],[2,1,0,2,0,1],[0,2,0,0,1,1],[0,2,0,2,0,1],[0,0,4,1,2,0],[0,0,4,3,1,0],[0,0,4,1,0,1],[0,2,3,1,2,0],[2,1,3,1,0,1],[0,2,3,3,1,0],[2,1,3,1,2,0],[4,0,3,1,0,1],[0,2,3,1,0,1],[0,4,2,1,2,0],[2,3,2,1,0,1],[0,4,2,1,0,1],[0,6,1,1,0,1],[0,8,0,1,0,1],[0,0,7,0,0,1],[0,0,7,0,2,0],[0,0,7,2,1,0],[0,2,6,0,0,1],[0,2,6,0,2,0],[2,1,6,0,0,1],[0,4,5,0,2,0],[2,3,5,0,0,1],[0,4,5,0,0,1],[0,6,4,0,0,1]],
"mutton":[[1,0,6,0,3,0],[1,0,6,2,2,0],[1,0,6,4,1,0],[1,0,6,0,1,1],[1,0,6,2,0,1],[1,2,5,0,1,1],[1,2,5,0,3,0],[1,2,5,2,0,1],[3,1,5,0,1,1],[1,2,5,2,2,0],[3,1,5,0,3,0],[3,1,5,2,0,1],[1,2,5,4,1,0],[3,1,5,2,2,0],[3,1,5,4,1,0],[3,3,4,0,3,0],[3,3,4,2,2,0],[3,3,4,4,1,0],[1,4,4,0,1,1],[1,4,4,0,3,0],[1,4,4,2,0,1],[3,3,4,0,1,1],[1,4,4,2,2,0],[3,3,4,2,0,1],[1,4,4,4,1,0],[1,6,3,0,1,1],[1,6,3,0,3,0],[1,6,3,2,0,1],[3,5,3,0,1,1],[1,6,3,2,2,0],[3,5,3,0,3,0],[3,5,3,2,0,1],[1,6,3,4,1,0],[3,5,3,2,2,0],[3,5,3,4,1,0],[1,8,2,0,3,0],[3,7,2,0,1,1],[1,8,2,2,2,0],[3,7,2,0,3,0],[3,7,2,2,0,1],[1,8,2,4,1,0],[3,7,2,2,2,0],[1,8,2,0,1,1],[1,8,2,2,0,1],[1,10,1,0,3,0],[3,9,1,0,1,1],[1,10,1,0,1,1],[1,10,1,2,0,1],[1,0,9,1,0,1],[1,0,9,1,2,0],[1,0,9,3,1,0],[1,2,8,1,0,1],[1,2,8,1,2,0],[3,1,8,1,0,1],[1,4,7,1,0,1],[1,0,12,0,0,1]],
"rambler":[[3,0,1,1,1,0],[3,0,1,3,0,0],[1,1,1,1,1,0],[1,1,1,3,0,0],[1,3,0,1,1,0],[1,3,0,3,0,0],[3,2,0,1,1,0],[3,2,0,3,0,0],[3,0,4,0,1,0],[3,0,4,2,0,0],[1,1,4,0,1,0],[1,1,4,2,0,0],[3,2,3,0,1,0],[3,2,3,2,0,0],[1,3,3,0,1,0],[1,3,3,2,0,0],[1,5,2,0,1,0],[1,5,2,2,0,0],[3,4,2,0,1,0],[3,4,2,2,0,0],[3,6,1,0,1,0],[3,6,1,2,0,0],[1,7,1,0,1,0],[1,7,1,2,0,0],[3,8,0,0,1,0],[3,8,0,2,0,0],[1,9,0,0,1,0],[1,9,0,2,0,0],[3,0,7,1,0,0],[1,1,7,1,0,0],[1,3,6,1,0,0],[3,2,6,1,0,0],[1,5,5,1,0,0],[3,4,5,1,0,0],[1,7,4,1,0,0],[3,6,4,1,0,0],[3,8,3,1,0,0],[1,9,3,1,0,0],[3,0,10,0,0,0],[1,1,10,0,0,0],[1,3,9,0,0,0],[3,2,9,0,0,0],[1,5,8,0,0,0],[3,4,8,0,0,0],[1,7,7,0,0,0],[3,6,7,0,0,0],[3,8,6,0,0,0],[1,9,6,0,0,0]],
"remnant":[[1,3,2,0,0,2],[1,3,2,0,2,1],[3,2,2,0,0,2],[1,3,2,2,1,1],[1,3,2,4,0,1],[1,5,1,0,0,2],[1,5,1,0,2,1],[3,4,1,0,0,2],[1,5,1,0,4,0],[1,5,1,2,1,1],[3,4,1,0,2,1],[1,5,1,2,3,0],[3,4,1,0,4,0],[1,5,1,4,0,1],[3,4,1,2,1,1],[1,5,1,4,2,0],[3,4,1,2,3,0],[3,4,1,4,0,1],[3,4,1,4,2,0],[3,6,0,0,4,0],[3,6,0,2,3,0],[3,6,0,4,2,0],[1,7,0,0,4,0],[3,6,0,0,2,1],[1,7,0,2,3,0],[3,6,0,2,1,1],[1,7,0,4,2,0],[3,6,0,4,0,1],[1,7,0,0,0,2],[1,7,0,0,2,1],[3,6,0,0,0,2],[1,7,0,2,1,1],[1,7,0,4,0,1],[1,1,6,1,1,1],[1,1,6,1,3,0],[1,1,6,3,0,1],[3,0,6,1,1,1],[1,1,6,3,2,0],[3,0,6,1,3,0],[3,0,6,3,0,1],[3,0,6,3,2,0],[1,3,5,1,1,1],[1,3,5,1,3,0],[1,3,5,3,0,1],[3,2,5,1,1,1],[1,3,5,3,2,0],[3,2,5,1,3,0],[3,2,5,3,0,1],[3,2,5,3,2,0],[1,5,4,1,1,1],[1,5,4,1,3,0],[1,5,4,3,0,1],[3,4,4,1,1,1],[1,5,4,3,2,0],[3,4,4,1,3,0],[3,4,4,3,0,1],[3,4,4,3,2,0],[1,7,3,1,1,1],[1,7,3,1,3,0],[1,7,3,3,0,1],[3,6,3,1,1,1],[1,9,2,1,1,1],[1,1,9,0,1,1],[1,1,9,0,3,0],[1,1,9,2,0,1],[3,0,9,0,1,1],[1,3,8,0,1,1],[3,0,0,1,4,0],[3,0,0,3,3,0],[1,1,0,1,0,2],[1,1,0,1,4,0],[3,0,0,1,2,1],[1,1,0,3,3,0],[3,0,0,3,1,1],[1,1,0,1,2,1],[3,0,0,1,0,2],[1,1,0,3,1,1],[1,3,2,0,4,0],[3,2,2,0,2,1],[1,3,2,2,3,0],[3,2,2,2,1,1],[1,3,2,4,2,0],[3,2,2,4,0,1],[3,0,3,0,4,0],[3,0,3,2,3,0],[3,0,3,4,2,0],[1,1,3,0,4,0],[3,0,3,0,2,1],[1,1,3,2,3,0],[3,0,3,2,1,1],[1,1,3,4,2,0],[3,0,3,4,0,1],[1,1,3,0,2,1],[3,0,3,0,0,2],[1,1,3,2,1,1],[1,1,3,4,0,1],[1,1,3,0,0,2],[3,2,2,0,4,0],[3,2,2,2,3,0],[3,2,2,4,2,0]]
}
