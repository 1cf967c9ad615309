  0 min  board  1  inspect
  1 min  board  2  inspect
  2 min  board  3  pause, the bench is full
  3 min  board  1    was good
  3 min  shipped   1
  3 min  board  3  inspect
  4 min  board  2    was good
  4 min  shipped   2
  4 min  board  4  inspect
  5 min  board  5  pause, the bench is full
  6 min  board  3    was good
  6 min  shipped   3
  6 min  board  5  pass
  7 min  board  4    was good
  7 min  shipped   4
  7 min  board  6  pass
  8 min  board  7  pass
  9 min  board  8  pass
 10 min  board  9  inspect
 11 min  board 10  pass
 12 min  board 11  pass
 13 min  board  9    was good
 13 min  shipped   5 6 7 8 9
 13 min  board 12  pass
 14 min  board 13  pass
 15 min  board 14  inspect
 16 min  board 15  pass
 17 min  board 16  pass
 18 min  board 14    was DEFECTIVE, so hold 10 11 12 13 14 15 16
 18 min  board 17  fetch 16, the last off the old reels
 19 min  board 17  inspect
 20 min  board 18  pause, the bench is full
 21 min  board 16    was DEFECTIVE, so hold 10 11 12 13 14 15 16 17
 21 min  board 18  inspect
 22 min  board 17    was good
 22 min  shipped   17
 22 min  board 19  inspect
 23 min  board 20  pause, the bench is full
 24 min  board 18    was good
 24 min  shipped   18
 24 min  board 20  inspect
 25 min  board 19    was good
 25 min  shipped   19
 25 min  board 21  inspect
 26 min  board 22  pause, the bench is full
 27 min  board 20    was good
 27 min  shipped   20
 27 min  board 22  pass
 28 min  board 21    was good
 28 min  shipped   21
 28 min  board 23  pass
 29 min  board 24  pass
 30 min  board 25  pass
 31 min  board 26  inspect
 32 min  board 27  pass
 33 min  board 28  pass
 34 min  board 26    was good
 34 min  shipped   26
 34 min  board 29  pass
 35 min  board 30  pass
 36 min  stopped   fetch 30, the last of the job
 39 min  board 30    was good
 39 min  shipped   30
 40 min  board 15    was DEFECTIVE, so hold 10 11 12 13 14 15 16 22 23 24 25 27 28 29
 41 min  board 13    was DEFECTIVE, so hold 10 11 12 13 14 15 16 22 23 24 25 27 28 29
 42 min  board 12    was DEFECTIVE, so hold 10 11 12 13 14 15 16 22 23 24 25 27 28 29
 43 min  board 11    was good
 43 min  shipped   11
 44 min  hold  12  released, which frees none
 44 min  hold  13  released, which frees none
 44 min  hold  14  released, which frees none
 44 min  hold  15  released, which frees 22 23 24 25 27 28 29
 44 min  hold  16  released, which frees 10
 44 min  shipped   10 22 23 24 25 27 28 29
