// The parish clerk's hand, as the points that his pen passes through.
//
// The baseline is at 0, a small letter is 10 high, and a capital is about 24. A "!" marks a sharp
// turn, and a "|" lifts the pen. A small letter's first stroke joins on to its neighbors'.

// Gives a letter's width and its strokes. The clerk has only the letters that his books need.
pub table shape_of(letter: Char) -> (F64, Str)? {
  'a'  => (12.0, "3,8 7,9.5! 3.5,9 1,4 3,0.3 6.5,4 8,10! 7.7,3 9,0.3 11,2")
  'b'  => (11.0, "3,10 6,22 4.5,26 2.5,20 2,5 4,0.3 7.5,3 7.5,9.5! 10,7.5")
  'c'  => (9.0, "3,8 6.5,9! 4,10 1.5,5 3.5,0.3 8,2")
  'd'  => (12.0, "3,8 7,9.5! 3.5,9 1,4 3,0.3 6.5,4 8,12 8.5,24! 7.8,5 9,0.3 11,2")
  'e'  => (8.0, "2,4 5,7.5 4,10 1.5,6 3,0.5 7,2")
  'f'  => (9.0, "3,10 6.5,22 5,26 3,20 2.5,0 2,-12 3.5,-14 5,-8 2.8,1! 8,3")
  'g'  => (12.0, "3,8 7,9.5! 3.5,9 1,4 3,0.3 6.5,4 8,10! 7.5,-5 5,-14 2,-12 5,-4 11,2")
  'h'  => (13.0, "3,10 6,22 4.5,26 2.5,20 2,0! 4.5,7.5 7.5,10 8.7,6 9.3,0.7 12,2")
  'i'  => (7.0, "2.5,10! 2.3,3 3.5,0.3 6,2 | 2.6,15 3.3,15.7")
  'j'  => (7.0, "3,10! 2.7,-5 0.5,-14 -2.5,-12 0.5,-4 6,2 | 3,15 3.7,15.7")
  'k'  => (12.0, "3,10 6,22 4.5,26 2.5,20 2,0! 4,7.5 7.5,10 7.5,6.5 4,5! 6.5,3.5 8.5,0.3 11,2")
  'l'  => (8.0, "3,10 6,22 4.5,26 2.5,20 2,5 4,0.3 7,2")
  'm'  => (18.0, "1.5,9 3,9 3,0! 5.5,8 8,9.5 8.5,0! 11,8 13.5,9.5 14,3 15,0.3 17,2")
  'n'  => (13.0, "1.5,9 3,9 3,0! 5.5,8 8.3,9.5 8.8,3 10,0.3 12,2")
  'o'  => (11.0, "2.5,8 5.5,10! 2.5,8.5 1.2,3.5 4,0 7.3,4 6.5,9.3 4.8,9 7,7 10,7.5")
  'p'  => (12.0, "2.7,11! 2,-14! 2.6,2 5,9 8,8.5 8,3 4,0.3! 8,0.5 11,2")
  'r'  => (10.0, "2,9 2,12! 3.5,9.5 6.5,9.5! 6,3 7,0.3 9,2")
  's'  => (9.0, "3.5,11! 6,5 5,0.7 1.5,1.2! 5,0 8,2")
  't'  => (8.0, "2.5,10 3.3,19! 2.6,4 4,0.3 7,2 | -0.5,12.5 7.5,13")
  'u'  => (13.0, "2.3,10! 2,3 4,0.3 7,4 8.3,10! 8.2,3 9.5,0.3 12,2")
  'v'  => (11.0, "1.5,9 2.8,8 4,0.3 7,4 7.5,10! 10,7.5")
  'w'  => (16.0, "2.3,10! 2,3 4,0.3 6.5,4 7.3,9! 7.3,3 9.3,0.3 12,4 12.3,10! 15,7.5")
  'y'  => (13.0, "2.3,10! 2,3 4,0.3 7,4 8.3,10! 7.8,-5 5.3,-14 2.3,-12 5.3,-4 12,2")
  'å'  => (12.0, "3,8 7,9.5! 3.5,9 1,4 3,0.3 6.5,4 8,10! 7.7,3 9,0.3 11,2 | 5,18 3,16 5,14 7,16 5,18")
  'ä'  => (12.0, "3,8 7,9.5! 3.5,9 1,4 3,0.3 6.5,4 8,10! 7.7,3 9,0.3 11,2 | 3,15 3.3,16 | 7,15 7.3,16")
  'ö'  => (11.0, "2.5,8 5.5,10! 2.5,8.5 1.2,3.5 4,0 7.3,4 6,9.5! 10,7.5 | 2.5,15 2.8,16 | 6.5,15 6.8,16")
  'A'  => (21.0, "-1,3 2,0 7,8 14,25! 15,5 17,0.3 20,2 | 5,9 17,10.5")
  'B'  => (19.0, "6,23 5,7 3,0.5 0,2 | 0,18 4,23 11,24.5 14,19 8,13.5! 15,10 15,3 10,0 6.5,2")
  'C'  => (16.0, "6,16 12,18 14,23 9,24.5 2.5,16 2,5 7,0 15,3")
  'D'  => (21.0, "8,22 6.5,6 3,0 0,2 4,3 11,0 17,7 17,18 10,24.5 2,22 1,16")
  'E'  => (16.0, "13,20 11,24.5 5,23 4.5,17 9.5,14! 3,11 1.5,4 7,0 15,3")
  'F'  => (17.0, "10,23 8.5,7 5,0 0,3 | 0,19 4,24 12,23 19,25 | 5,12 14,13")
  'G'  => (18.0, "14,20 11,24.5 4,20 2,9 6,3 12,6 14.5,13! 13.5,-4 10,-13 6,-11 10,-3 17,2")
  'H'  => (22.0, "0,20 3,24 6,24! 5,6 2.5,0 0,2 | 16.5,25 15,12 15.5,2 18,0.3 21,2 | 3,11 17,13")
  'I'  => (14.0, "1,18 4,23 10,24.5! 8.5,8 5,0 0,3")
  'J'  => (14.0, "1,17 4,23 10,24.5! 9,2 6,-12 1.5,-12 4,-4 13,2")
  'L'  => (18.0, "2,14 10,17 13,23 10,25 7,18 5.5,5 2,0 0,2 3,3.5 10,0 17,1.5")
  'M'  => (27.0, "-1,3 2,0 5,8 8,24! 12,1! 20,24! 21,5 23,0.3 26,2")
  'N'  => (21.0, "-1,3 2,0 4.5,8 6,24! 14,0! 16,17 18.5,24 22,24")
  'O'  => (19.0, "10,24.5 3.5,19 1.5,7 7,0 14,5 16,17 12,24 8,20 11,15 18,16")
  'P'  => (16.0, "7,23 6,7 3.5,0 0,2 | 0,17 4,23 12,24.5 16,19 13,13 7.5,12")
  'Q'  => (20.0, "10,24.5 3.5,19 1.5,7 7,0 14,5 16,17 10,24.5 | 5,4 9,3 14,-4 21,-5")
  'S'  => (16.0, "14,20 12,24.5 6,23 5.5,17 11.5,9 11,2 5,0 0.5,3 2,7")
  'W'  => (26.0, "-1,20 2,24 4,21 6,0! 13,20! 15,0! 21,16 23,24 26,24")
  '0'  => (12.0, "5.5,17 1.5,11 1.5,3 5,0 9,6 9,14 5.5,17")
  '1'  => (9.0, "1,11 5.5,17! 4.5,0")
  '2'  => (12.0, "1.5,13 5,17 9,14 6,6 1,0! 5,1 10,0.5")
  '3'  => (12.0, "2,15 6,17 8.5,13.5 4.5,9.5! 9,6 6.5,0.5 1,1.5")
  '4'  => (12.0, "6,17 0.5,5! 11,5.5 | 8,12 7.5,-2")
  '5'  => (12.0, "10,17 3,16.5! 2,9.5! 7,10 9,5 5.5,0 1,1.5")
  '6'  => (12.0, "8.5,17 3.5,13 1.5,4 5,0 9,4 6.5,9 2,6")
  '7'  => (12.0, "1,15 3,17 10,17! 6,8 4,-2")
  '8'  => (12.0, "8.5,15 5.5,17 2.5,13.5 8.5,5 5,0 1.5,4 8.5,15")
  '9'  => (12.0, "9,15 5,17 1.5,12 4.5,8.5 9,15! 8,5 4,-2")
  ' '  => (8.0, "")
  else => none
}
