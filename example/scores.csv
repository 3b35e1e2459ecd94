paper,total,Đại số,Hình học
Đợt 1,10,3,
Đợt 1,13,5,
Đợt 1,4,2,
Đợt 1,9,3,
Đợt 1,10,4,
Đợt 1,15,4,
Đợt 1,15,4,
Đợt 1,13,5,
Đợt 1,11,3,
Đợt 1,12,3,
Đợt 1,17,5,
Đợt 1,14,3,
Đợt 1,12,4,
Đợt 1,15,6,
Đợt 1,9,1,
Đợt 1,5,1,
Đợt 1,7,4,
Đợt 1,17,5,
Đợt 1,11,4,
Đợt 1,13,4,
Đợt 1,6,2,
Đợt 1,6,2,
Đợt 1,10,2,
Đợt 1,12,4,
Đợt 1,15,6,
Đợt 1,4,1,
Đợt 1,10,5,
Đợt 1,7,4,
Đợt 1,14,4,
Đợt 1,17,5,
Đợt 1,10,2,
Đợt 1,12,4,
Đợt 1,7,2,
Đợt 1,14,3,
Đợt 1,14,4,
Đợt 1,20,6,
Đợt 1,9,3,
Đợt 1,7,0,
Đợt 1,14,5,
Đợt 1,10,3,
Đợt 1,8,4,
Đợt 1,13,5,
Đợt 1,6,2,
Đợt 1,13,4,
Đợt 1,14,4,
Đợt 1,12,3,
Đợt 1,12,3,
Đợt 1,12,4,
Đợt 1,14,5,
Đợt 1,1,0,
Đợt 1,16,4,
Đợt 1,13,6,
Đợt 1,13,4,
Đợt 1,14,4,
Đợt 1,13,4,
Đợt 1,14,4,
Đợt 1,16,5,
Đợt 1,12,3,
Đợt 1,12,4,
Đợt 1,9,2,
Đợt 1,15,4,
Đợt 1,15,3,
Đợt 1,11,3,
Đợt 1,8,2,
Đợt 1,3,1,
Đợt 1,17,5,
Đợt 1,8,3,
Đợt 1,13,3,
Đợt 1,11,3,
Đợt 1,10,2,
Đợt 1,18,5,
Đợt 1,6,3,
Đợt 1,13,4,
Đợt 1,13,6,
Đợt 1,11,3,
Đợt 1,16,6,
Đợt 1,7,2,
Đợt 1,12,4,
Đợt 1,12,3,
Đợt 1,17,5,
Đợt 1,6,3,
Đợt 1,10,3,
Đợt 1,18,5,
Đợt 1,9,2,
Đợt 1,16,5,
Đợt 1,2,0,
Đợt 1,11,1,
Đợt 1,5,1,
Đợt 1,14,4,
Đợt 1,10,2,
Đợt 1,13,4,
Đợt 1,12,2,
Đợt 1,8,3,
Đợt 1,10,5,
Đợt 1,8,3,
Đợt 1,13,5,
Đợt 1,4,3,
Đợt 1,7,2,
Đợt 1,11,4,
Đợt 1,8,3,
Đợt 1,6,1,
Đợt 1,15,3,
Đợt 1,11,3,
Đợt 1,12,4,
Đợt 1,15,5,
Đợt 1,15,4,
Đợt 1,11,4,
Đợt 1,13,4,
Đợt 1,13,4,
Đợt 1,14,3,
Đợt 1,17,4,
Đợt 1,18,5,
Đợt 1,10,2,
Đợt 1,9,2,
Đợt 1,10,4,
Đợt 1,11,3,
Đợt 1,8,4,
Đợt 1,9,5,
Đợt 1,9,3,
Đợt 1,5,1,
Đợt 1,8,3,
Đợt 1,13,5,
Đợt 1,3,0,
Đợt 1,7,4,
Đợt 1,17,4,
Đợt 1,10,3,
Đợt 1,9,2,
Đợt 1,6,1,
Đợt 1,11,3,
Đợt 1,13,6,
Đợt 2,3,1,1
Đợt 2,12,6,2
Đợt 2,10,3,4
Đợt 2,1,0,1
Đợt 2,10,4,2
Đợt 2,8,4,1
Đợt 2,17,6,5
Đợt 2,8,2,2
Đợt 2,16,4,5
Đợt 2,10,3,3
Đợt 2,10,2,3
Đợt 2,8,3,3
Đợt 2,7,4,2
Đợt 2,12,3,4
Đợt 2,15,4,5
Đợt 2,9,2,4
Đợt 2,18,6,5
Đợt 2,5,3,1
Đợt 2,7,4,1
Đợt 2,4,2,1
Đợt 2,3,2,1
Đợt 2,7,2,3
Đợt 2,15,6,4
Đợt 2,5,3,1
Đợt 2,12,4,3
Đợt 2,9,3,2
Đợt 2,7,4,3
Đợt 2,14,5,3
Đợt 2,10,5,2
Đợt 2,17,5,5
Đợt 2,6,3,2
Đợt 2,3,2,1
Đợt 2,11,4,3
Đợt 2,15,6,3
Đợt 2,17,5,5
Đợt 2,11,3,2
Đợt 2,14,3,4
Đợt 2,12,2,4
Đợt 2,4,0,3
Đợt 2,8,3,3
Đợt 2,16,6,3
Đợt 2,15,5,4
Đợt 2,15,3,5
Đợt 2,4,2,1
Đợt 2,9,3,2
Đợt 2,17,6,5
Đợt 2,11,3,3
Đợt 2,17,5,5
Đợt 2,14,5,5
Đợt 2,10,3,2
Đợt 2,14,6,4
Đợt 2,9,3,3
Đợt 2,9,4,3
Đợt 2,9,5,3
Đợt 2,8,4,1
Đợt 2,14,5,2
Đợt 2,9,4,3
Đợt 2,15,5,4
Đợt 2,6,3,3
Đợt 2,6,2,2
Đợt 2,13,4,4
Đợt 2,10,5,2
Đợt 2,8,4,3
Đợt 2,6,2,3
Đợt 2,9,3,2
Đợt 2,11,3,4
Đợt 2,10,4,4
Đợt 2,16,4,5
Đợt 2,19,5,5
Đợt 2,9,4,3
Đợt 2,13,5,5
Đợt 2,12,5,3
Đợt 2,14,6,3
Đợt 2,10,3,3
Đợt 2,11,3,4
Đợt 2,7,3,4
Đợt 2,12,5,3
Đợt 2,8,3,5
Đợt 2,11,3,5
Đợt 2,6,4,1
Đợt 2,11,4,3
Đợt 2,10,4,3
Đợt 2,6,3,1
Đợt 2,13,4,4
Đợt 2,5,3,2
Đợt 2,13,4,4
Đợt 2,7,2,3
Đợt 2,9,4,1
Đợt 2,13,5,3
Đợt 2,4,1,3
Đợt 2,16,6,5
Đợt 2,10,4,4
Đợt 2,15,5,5
Đợt 2,8,4,3
Đợt 2,7,2,3
Đợt 2,12,5,3
Đợt 2,11,4,3
Đợt 2,5,2,2
Đợt 2,11,4,2
Đợt 2,10,3,5
Đợt 2,12,5,5
Đợt 2,11,3,5
Đợt 2,17,6,5
Đợt 2,12,4,3
Đợt 2,10,2,4
Đợt 2,10,3,3
Đợt 2,16,6,4
Đợt 2,12,4,4
Đợt 2,9,3,3
Đợt 2,17,5,5
Thi bù,12,,1
Thi bù,18,,4
Thi bù,1,,0
Thi bù,14,,3
Thi bù,13,,4
Thi bù,8,,1
Thi bù,10,,2
Thi bù,10,,3
Thi bù,7,,1
Thi bù,19,,5
Thi bù,7,,2
Thi bù,17,,4
Thi bù,16,,5
Thi bù,19,,5
Thi bù,8,,1
Thi bù,13,,4
Thi bù,7,,1
Thi bù,10,,3
Thi bù,17,,4
Thi bù,17,,4
Thi bù,17,,3
Thi bù,9,,3
Thi bù,15,,3
Thi bù,12,,3
Thi bù,13,,2
Thi bù,17,,5
Thi bù,16,,4
Thi bù,3,,0
Thi bù,12,,3
Thi bù,8,,1
Thi bù,16,,4
Thi bù,18,,4
Thi bù,19,,5
Thi bù,16,,4
Thi bù,18,,5
Thi bù,8,,1
Thi bù,12,,4
Thi bù,15,,4
Thi bù,18,,4
Thi bù,18,,5
Thi bù,18,,4
Thi bù,19,,4
Thi bù,8,,1
Thi bù,11,,2
Thi bù,12,,4
Thi bù,8,,2
Thi bù,10,,2
Thi bù,12,,3
Thi bù,16,,3
Thi bù,17,,5
