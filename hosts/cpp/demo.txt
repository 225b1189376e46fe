  at 4800 start river_c as voice 0, downbeat at 4800
96000: mood tense
144000: mood curious
  at 505669 start river_a as voice 1, downbeat at 505669
  at 505669 stop voice 0 over 0
624000: mood tense
  at 743104 start rising as voice 2, downbeat at 756104
  at 756104 stop voice 1 over 31304
  at 839095 start lion_dance_b as voice 3, downbeat at 860831
  at 860831 stop voice 2 over 26182
  at 1186869 start lion_dance_a as voice 4, downbeat at 1208605
  at 1208605 stop voice 3 over 0
1296000: mood solved
  at 1382491 start settling as voice 5, downbeat at 1382491
  at 1382491 stop voice 4 over 43472
  at 1461037 start lanterns_a as voice 6, downbeat at 1461037
  at 1461037 stop voice 5 over 52364
  at 1711472 start lanterns_b as voice 7, downbeat at 1711472
  at 1711472 stop voice 6 over 31304
