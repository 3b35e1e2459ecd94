// The scores of some simulated exams, written as `PlanFile.score_file` takes them.

// Q1 and Q2 leaked on B, and C is too small to show it.
pub const tiny_bridge = """
  A 10:10000 12:11100 1:00000 8:00111 12:11111 6:01000 15:11111 15:00110 20:11111 10:01111 7:00011
  16:11111 15:01111 13:01111 1:00010 10:10011 19:11111 10:00001 10:11100 12:11010 8:10100 7:01000
  15:11010 10:01001 12:00111 17:11011 12:10011 13:11011 11:11010 8:10110 12:01101 10:10101 18:11110
  17:11111 12:11001 18:01111 11:01101 6:01000 12:10100 16:11111 9:00011 14:11010 10:01110 16:11111
  4:00000 13:11111 9:01010 6:10011 16:11011 13:11010 7:00100 12:10000 15:01011 6:01110 7:10010
  13:01110 6:01000 3:00000 10:00011 16:11111 11:10010 16:11110 12:01111 14:11011 9:11011 10:10110
  16:11011 9:10011 16:11010 17:11111 12:11100 11:10010 18:01111 17:11011 2:00000 17:01111 2:00000
  12:11111 19:11111 14:11001 18:11111 17:11111 15:11100 14:10110 17:11111 18:01111 10:11110 13:11011
  4:00000 15:11101 6:00100 18:11111 16:10111 13:11011 0:00000 8:10010 4:01000 11:10111 3:00001
  18:11110 14:10110 8:00100 7:01011 5:00000 15:10011 15:11111 8:00011 17:11111 13:11010 2:01000
  5:00000 20:11111 3:00000 17:11111 10:00100 5:00101 17:11111 12:10100 12:11101 11:11010
  B 14:11001 11:11111 7:11011 5:11000 18:11111 9:11100 14:11001 12:11110 16:11101 11:11001 18:11111
  19:11111 20:11111 6:11011 12:11001 8:11101 9:11010 4:11000 12:11010 7:11100 19:11011 4:11000
  5:11000 9:11011 18:11111 13:11111 12:11010 9:11111 2:11000 18:11101 4:11011 12:11001 5:11000
  13:11110 9:11100 8:11010 8:11001 12:11101 14:11011 9:11010 4:11000 12:11011 7:11000 17:11111
  19:11111 20:11111 5:11001 13:11011 14:11111 6:11000 17:11011 10:11110 9:11101 7:11000 9:11000
  20:11111 9:11000 13:11111 3:11000 8:11100 9:11011 3:11000 9:11001 17:11111 11:11110 11:11110
  13:11110 16:11010 7:11101 17:11101 6:11001 15:11111 4:11001 7:11000 10:11110 12:11010 5:11010
  15:11101 5:11000 9:11010 13:11110 10:11000 9:11111 9:11000 9:11001 19:11111 4:11000 18:11111
  2:11000 19:11101 17:11111 17:11111 7:11000 10:11101 3:11010 7:11000 18:11111 14:11011 3:11000
  6:11010 17:11111 10:11010 2:11000 8:11010 7:11000 11:11110 11:11100 5:11000 17:11111 7:11011
  10:11011 15:11011 8:11001 18:11111 14:11000 12:11011 16:11111 10:11101 13:11101 16:11101
  C 11:11001 7:01010 15:11101 20:11111 10:11000 5:00010 7:11010 15:01111 13:11101 10:11111
  """

// The same, but D shares block R with B, and block S with A.
pub const second_bridge = """
  A 5:00001-1 15:11111-3 19:11110-4 13:00101-4 3:00010-2 10:10001-1 2:00100-0 8:11010-2 9:11100-2
  8:00111-2 14:10101-3 8:01010-1 12:11110-3 11:11010-2 19:01111-4 1:10000-0 8:10001-2 9:11110-2
  10:10001-2 14:10111-3 15:10111-2 3:00000-0 7:00001-3 4:10010-0 11:11010-3 4:10000-1 2:00000-1
  4:00010-2 19:11111-4 6:00110-1 14:01111-2 19:01111-4 18:11111-4 10:00001-3 3:00101-0 9:01010-1
  12:10111-2 14:00111-4 5:01000-1 5:01100-1 4:00000-1 16:11111-3 9:01101-2 18:11111-4 6:10110-1
  6:00001-2 15:00110-4 14:01111-0 16:11111-4 16:11001-3 8:10100-1 1:00000-0 16:11101-3 7:01000-1
  15:10111-3 17:10110-4 5:00001-1 3:00000-0 0:00000-0 10:11000-2 14:11001-4 4:00000-0 7:11001-2
  0:00000-0 8:00100-2 13:01111-2 18:11011-4 9:00111-2 3:00000-0 8:00111-2 3:00000-1 5:01010-1
  10:11101-3 8:00011-3 15:01101-3 16:10111-3 10:10011-3 11:11001-2 13:01111-2 9:01101-2 3:00000-1
  7:10010-3 8:00101-3 5:11100-0 10:00101-2 16:11111-3 12:10001-1 12:10111-2 3:00010-0 5:00100-0
  15:11110-4 10:10011-3 10:01101-3 7:01001-1 13:11110-4 19:11111-3 10:01110-2 14:10011-3 7:11010-1
  2:00010-0 5:00000-1 3:01000-0 11:00110-2 17:00111-4 13:11111-2 3:10000-0 7:10100-2 15:11111-4
  10:11000-4 14:11011-2 4:00000-2 13:10101-3 3:00000-1 12:10011-3 9:10000-3 18:11111-4 10:10001-3
  13:01111-3 7:00101-2 14:11101-2
  B 18:111113- 8:110011- 16:111014- 6:110100- 14:110112- 4:110001- 9:110003- 3:110000- 7:110101-
  20:111114- 12:110002- 4:110000- 8:110101- 18:111114- 8:111002- 17:111013- 2:110000- 14:111103-
  12:110112- 8:111001- 8:110102- 4:110000- 8:110003- 16:111113- 10:111011- 6:110101- 10:111112-
  11:110112- 11:110103- 11:111012- 8:111002- 18:111112- 5:110110- 17:111113- 16:111112- 5:110000-
  7:110011- 12:110012- 20:111114- 9:110112- 2:110000- 19:111113- 7:111000- 6:110001- 9:110003-
  12:111101- 15:110004- 17:111113- 18:111114- 6:111000- 6:110002- 5:111010- 9:110011- 13:110003-
  12:110013- 5:110001- 10:110111- 7:110001- 11:110101- 14:111013- 11:111111- 2:110000- 13:111111-
  12:111000- 15:110114- 14:111103- 13:111103- 8:110011- 20:111114- 3:110000- 4:110001- 14:110003-
  4:110000- 8:110003- 9:110011- 17:111104- 5:110100- 6:110001- 14:111012- 13:111012- 12:110013-
  9:110110- 7:111001- 10:111111- 15:110102- 8:111002- 16:111103- 15:111104- 7:110011- 6:110001-
  11:111101- 8:110101- 12:111101- 11:111011- 9:111000- 8:110000- 9:111002- 10:111101- 12:111013-
  15:110113- 14:111011- 2:110000- 9:110101- 20:111114- 8:110113- 19:111014- 14:111113- 12:110102-
  11:111102- 17:111104- 18:111114- 10:110001- 11:111012- 19:111114- 4:110000- 15:111114- 15:110103-
  2:110000- 8:110101- 15:111013-
  C 20:11111-- 4:01000-- 2:00000-- 6:10000-- 9:11001-- 2:00000-- 18:11111-- 12:01011-- 8:00100--
  9:10011-- 17:11111-- 5:10001--
  D 16:-----32 20:-----44 4:-----02 7:-----11 12:-----22 5:-----01 0:-----00 16:-----34 9:-----21
  7:-----11
  """

// Q1 and Q2 leaked on B, and C is large enough to show it. B and C also share R1 to R3.
pub const large_bridge = """
  A 14:11110--- 3:00010--- 13:10111--- 4:00000--- 4:00000--- 6:00011--- 15:11001--- 10:01001---
  13:01111--- 9:01001--- 3:00000--- 13:10101--- 20:11111--- 6:10000--- 5:00100--- 15:11101---
  13:11100--- 12:00111--- 10:01011--- 16:11111--- 2:00000--- 7:01011--- 9:01101--- 7:00010---
  13:01100--- 10:00010--- 17:11111--- 14:10011--- 13:11010--- 1:00010--- 14:11010--- 5:01001---
  12:11110--- 15:11111--- 19:11111--- 7:00011--- 7:10001--- 16:01111--- 6:00101--- 3:00011---
  2:10000--- 5:11000--- 11:10101--- 11:11110--- 5:01000--- 4:00000--- 2:00100--- 7:01000---
  9:01110--- 12:01001--- 6:10011--- 20:11111--- 7:11101--- 8:00010--- 20:11111--- 5:00010---
  10:10010--- 14:11111--- 9:00111--- 12:11110--- 18:11111--- 14:11100--- 0:00000--- 19:11111---
  9:11010--- 9:01001--- 3:00000--- 1:00000--- 7:01000--- 8:10100--- 14:11011--- 3:00000---
  15:11001--- 15:11101--- 6:10110--- 20:11111--- 2:10100--- 8:01100--- 6:00000--- 2:00000---
  4:01000--- 9:01001--- 14:11101--- 13:01011--- 1:00000--- 6:10010--- 18:01111--- 18:11111---
  15:11111--- 3:00000--- 6:11101--- 6:01000--- 12:11110--- 15:10010--- 17:11011--- 3:01000---
  14:11001--- 4:00010--- 8:11101--- 9:10010--- 19:11111--- 13:01111--- 4:00000--- 15:11101---
  6:01110--- 2:00000--- 7:00101--- 2:00000--- 20:11111--- 17:11011--- 16:10100--- 15:11111---
  2:00010--- 18:11111--- 13:01101--- 17:10111--- 4:10000--- 5:10000--- 5:00001--- 8:00011---
  B 9:11110011 6:11000100 11:11111001 9:11010001 7:11110000 11:11010001 4:11000000 14:11101111
  17:11111011 8:11110100 20:11111111 8:11010100 10:11010100 18:11111110 3:11000001 13:11011111
  13:11010111 13:11110101 7:11000011 7:11101011 12:11110001 18:11111111 15:11001110 3:11000000
  18:11111111 20:11111111 12:11001001 14:11111100 10:11010010 14:11011001 3:11000000 10:11010110
  4:11000000 2:11000000 10:11100010 19:11111111 12:11101001 15:11111110 11:11011110 2:11000000
  19:11111111 3:11000000 15:11111101 4:11000000 20:11111111 4:11001000 13:11111011 8:11000000
  3:11001000 13:11111011 10:11101010 15:11101011 5:11000000 11:11001011 12:11101110 13:11111011
  9:11000100 13:11011001 3:11001000 5:11000000 3:11100000 12:11111011 10:11011101 20:11111111
  14:11011111 10:11100011 12:11000111 10:11100010 10:11101010 11:11000101 15:11111001 12:11111011
  8:11010101 8:11111000 5:11010000 9:11110000 9:11111001 11:11000000 17:11111101 2:11000000
  14:11101011 19:11111111 10:11111011 15:11111110 9:11001110 17:11011110 9:11110001 8:11110100
  9:11101000 3:11000000 18:11111111 15:11111100 16:11110011 6:11000001 11:11111101 8:11100100
  17:11110111 14:11111100 9:11000011 5:11001000 10:11011101 13:11110111 11:11010001 10:11010001
  2:11000000 14:11110111 17:11111111 18:11101111 19:11111111 13:11110110 17:11111111 2:11000000
  14:11111010 3:11001000 2:11000000 14:11100111 17:11111100 17:11111111 19:11111111 7:11010101
  C 5:11101000 2:00000000 7:01000010 5:00000000 10:01010001 3:10000000 3:01000000 9:00000111
  5:11100001 13:11110111 5:01100001 0:00000000 3:10001000 14:01011110 11:11001011 9:10010100
  11:01111001 7:11000000 16:10111101 1:00000000 14:01111110 9:01011110 12:11101111 9:10101000
  6:00100100 15:01111111 5:00000100 14:11101011 5:01100000 4:00000000 15:10101100 3:01000000
  15:01100011 6:10100101 10:00110010 8:00110110 16:01110111 11:10011110 8:10010001 15:11111110
  0:00000000 13:11111100 11:00011010 13:10101111 4:00011010 15:11101111 6:00111000 0:00000000
  6:00101110 11:00010110 11:01101010 6:00000100 5:10000011 1:00000000 4:00000000 17:11111111
  8:10000100 8:01010011 19:11111111 20:11111111 14:00011111 18:01111111 4:00010011 15:00111111
  1:00000000 4:00000100 10:10101110 6:00000101 13:11101110 9:11111000 7:11001110 4:00100010
  17:11110111 1:00100000 14:01111111 9:10011011 14:10111111 2:00000000 15:11111011 10:00110010
  13:11011011 15:11111101 1:10000000 15:10001110 3:00000000 4:01000100 16:11111111 9:00100100
  7:00101010 3:01000000 8:00111101 15:11011111 17:11010111 5:01110100 15:11101111 19:10111111
  6:00001001 10:10000111 18:11011111 12:01110111 17:01111111 12:01001011 15:10110101 5:10000100
  6:01010100 0:00000000 2:00000000 7:01000000 3:00000000 19:11111110 7:10011001 10:10100001
  2:00100000 0:00000000 13:10001011 20:11111111 8:01000011 10:10101000 11:01011010 1:01000000
  """

// Two rooms in which papers A and B were sat, with one shared block.
pub const room_1 = """
  A 17:4 17:3 12:1 14:3 1:0 9:2 15:3 6:2 10:1 14:3
  B 4:0 4:0 14:2 10:2 16:4 10:1 8:1 10:2 7:3 8:1
  """

pub const room_2 = """
  A 17:4 7:0 9:4 18:4 2:0 11:3 2:0 5:1 8:2 0:0
  B 9:2 8:2 12:3 9:1 7:1 4:2 12:3 0:0 16:3 9:2
  """

// A shares one block with each of B, C and D. Everyone has full marks on B's.
pub const weak_links = """
  A 13:411 16:421 7:401 19:402 18:401 40:443 22:431 21:421 31:433 14:420 33:422 9:411
  B 26:4-- 9:4-- 36:4-- 10:4-- 34:4-- 22:4-- 17:4-- 25:4-- 9:4-- 6:4-- 24:4-- 7:4--
  C 33:-2- 12:-1- 10:-3- 22:-0- 31:-4- 20:-0- 28:-2- 25:-2- 20:-2- 22:-2- 31:-3- 2:-0-
  D 24:--3 20:--1 9:--0 6:--0 34:--3 28:--3 8:--1 38:--3 25:--2 28:--3 5:--0 19:--1
  """

// B shares one block with A, and one with each of C, D and E.
pub const small_gaps = """
  A 22:2--- 1:0--- 2:1--- 3:0--- 22:5--- 13:3--- 19:3--- 18:2--- 19:2--- 18:5--- 14:3--- 13:5---
  3:2--- 11:3--- 24:3--- 22:5--- 13:2--- 20:3--- 14:4--- 30:6---
  B 5:1310 15:2252 17:4361 0:0000 20:6463 20:6354 10:2224 17:4332 7:1220 6:2200 17:4334 15:4351
  30:6666 5:1211 28:6556 20:2555 14:4232 14:2425 17:4342 20:5354
  C 11:-2-- 18:-3-- 18:-3-- 8:-1-- 15:-3-- 27:-6-- 7:-3-- 6:-1-- 12:-2-- 8:-1-- 16:-2-- 29:-6--
  26:-4-- 28:-6-- 21:-6-- 15:-1-- 27:-5-- 29:-6-- 18:-3-- 2:-1--
  D 22:--4- 20:--3- 12:--2- 8:--1- 24:--4- 18:--4- 8:--2- 12:--2- 20:--5- 15:--4- 7:--3- 24:--5-
  3:--0- 18:--2- 17:--4- 23:--4- 10:--3- 17:--5- 7:--1- 26:--5-
  E 8:---1 1:---1 15:---2 6:---1 26:---4 9:---0 15:---1 4:---0 17:---2 1:---0 27:---6 21:---5
  13:---3 22:---6 14:---4 28:---6 17:---4 19:---2 21:---5 11:---1
  """

// B shares a block with A, and one mark with C, whose group is much weaker.
pub const weak_chain = """
  A 2:1- 12:2- 6:3- 9:3- 3:0- 16:4- 7:3- 2:1- 16:4- 15:6- 3:1- 17:5- 20:6- 14:5- 15:4- 1:0- 4:2-
  12:3- 1:1- 17:6-
  B 12:40 5:31 13:41 13:50 12:31 8:31 17:51 5:00 8:30 4:21 12:21 19:61 3:00 10:21 14:41 5:10 17:51
  10:31 10:20 14:31
  C 6:-0 8:-0 15:-0 8:-0 8:-0 11:-1 15:-1 13:-0 1:-0 8:-0 11:-0 13:-1 0:-0 7:-1 11:-1 2:-0 19:-1
  3:-0 8:-0 1:-0
  """
