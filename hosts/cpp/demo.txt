  at 4800 start river_c as voice 0, downbeat at 4800, with river_tranh and river_trong
144000: mood tense
192000: mood curious
  at 255234 fade đàn tranh in over 125218
288000: reward match
288000: reward match
  at 317843 play chime_d2, landing at 317843
  at 349147 play chime_d1, landing at 349147
  at 505669 start river_a as voice 1, downbeat at 505669, with river_tranh and river_trong
  at 505669 stop voice 0 over 0
624000: mood tense
  at 630886 fade trống in over 31305
  at 743104 start rising as voice 2, downbeat at 756104, with rising_trong
  at 756104 stop voice 1 over 31304
816000: reward match
  at 839095 start lion_dance_b as voice 3, downbeat at 860831, with lion_dance_trong
  at 860831 stop voice 2 over 26182
  at 904303 play chime_a, landing at 904303
  at 1186869 start lion_dance_a as voice 4, downbeat at 1208605, with lion_dance_trong
  at 1208605 stop voice 3 over 0
1296000: mood solved
1296000: reward level
  at 1382491 start settling as voice 5, downbeat at 1382491
  at 1382491 stop voice 4 over 43472
  at 1382491 fade đàn tranh out over 104728
  at 1382491 fade trống out over 26182
  at 1461037 start lanterns_a as voice 6, downbeat at 1461037
  at 1461037 stop voice 5 over 52364
  at 1449037 play gong_d, landing at 1461037
  at 1711472 start lanterns_b as voice 7, downbeat at 1711472
  at 1711472 stop voice 6 over 31304
