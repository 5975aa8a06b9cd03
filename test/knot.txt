# A random tangle in which one link has dozens of overlapping groups. src/search.tests embeds it.
barrier
flush 118.0
write t3[2] = empty
write t1[118] = y
flush 118.0
flush 118
write s2[0] = s3
write t2[0] = s3
write t3[2] = x:ro
write t3[2] = empty
flush all
write t2[0] = s3
flush 118.0 leaves
flush 118.0 leaves
write t1[118] = s2
flush 118.0.2
write t3[2] = empty
flush 118.0.2
flush all
flush 118.0.2
flush 118
flush 118.0
write t1[118] = t2
write t2[0] = s3
write t1[118] = s2
write t1[118] = s2
write t1[118] = x:ro
flush 118.0.2 on 1 3 4 5 6 7 8 9 10 11 12 13 14 15 16 17 18 19 20 21 22 23 24 25 26 27 28 29 30 31 32 33 34 35 36 37 38 39 40 41 42 43 44 45 46 47 48 49 50 51 52 53 54 55 56 57 58 59 60 61 62 63 64
write t2[0] = t3
write s2[0] = s3
flush 118.0.2 on 1 2 3 4 5 6 7 8 9 10 11 12 13 14 15 16 17 18 19 20 21 22 24 25 26 27 28 29 30 31 32 33 34 35 36 37 38 39 40 41 42 43 44 45 46 47 48 49 50 51 52 53 54 55 56 57 58 59 60 61 62 63 64
write t3[2] = y
write t1[118] = y
write t2[0] = t3
flush 118.0.2
flush 118.0.2
flush 118.0.2
write s3[2] = x:ro
write s3[2] = y
flush 118
flush 118.0.2
flush 118.0 leaves
flush 86
write s2[0] = x
write t1[118] = y
write s2[0] = s3
flush all
write t1[118] = s2
write t2[0] = y
write t2[0] = s3
flush all
flush 118.0
write t3[2] = y
flush 118.0.2
write t1[118] = t2
flush 118 leaves
flush 118 leaves
flush 116.0.2 leaves
flush 118.0.2 leaves
write s3[2] = empty
barrier
flush all
wait
free p0
table t1 level 1 = empty empty empty empty empty empty empty empty empty empty empty empty empty empty empty empty empty empty empty empty empty empty empty empty empty empty empty empty empty empty empty empty empty empty empty empty empty empty empty empty empty empty empty empty empty empty empty empty empty empty empty empty empty empty empty empty empty empty empty empty empty empty empty empty empty empty empty empty empty empty empty empty empty empty empty empty empty empty empty empty empty empty empty empty empty empty empty empty empty empty empty empty empty empty empty empty empty empty empty empty empty empty empty empty empty empty empty empty empty empty empty empty empty empty empty empty empty empty t2 empty empty empty empty empty empty empty empty empty empty empty empty empty empty empty empty empty empty empty empty empty empty empty empty empty empty empty empty empty empty empty empty empty empty empty empty empty empty empty empty empty empty empty empty empty empty empty empty empty empty empty empty empty empty empty empty empty empty empty empty empty empty empty empty empty empty empty empty empty empty empty empty empty empty empty empty empty empty empty empty empty empty empty empty empty empty empty empty empty empty empty empty empty empty empty empty empty empty empty empty empty empty empty empty empty empty empty empty empty empty empty empty empty empty empty empty empty empty empty empty empty empty empty empty empty empty empty empty empty empty empty empty empty empty empty empty empty empty empty empty empty empty empty empty empty empty empty empty empty empty empty empty empty empty empty empty empty empty empty empty empty empty empty empty empty empty empty empty empty empty empty empty empty empty empty empty empty empty empty empty empty empty empty empty empty empty empty empty empty empty empty empty empty empty empty empty empty empty empty empty empty empty empty empty empty empty empty empty empty empty empty empty empty empty empty empty empty empty empty empty empty empty empty empty empty empty empty empty empty empty empty empty empty empty empty empty empty empty empty empty empty empty empty empty empty empty empty empty empty empty empty empty empty empty empty empty empty empty empty empty empty empty empty empty empty empty empty empty empty empty empty empty empty empty empty empty empty empty empty empty empty empty empty empty empty empty empty empty empty empty empty empty empty empty empty empty empty empty empty empty empty empty empty empty empty empty empty empty empty empty empty empty empty empty empty empty empty empty empty empty empty empty empty empty empty empty empty empty empty empty empty empty empty empty empty empty empty empty empty empty empty empty empty empty empty empty empty empty empty empty empty empty empty empty empty empty empty empty empty empty empty empty empty empty empty empty empty empty empty empty empty empty empty empty empty empty empty empty empty empty empty empty empty empty empty empty empty empty empty empty empty empty empty
table t2 level 2 = t3
table s2 level 2 = t3
table t3 level 3 = empty empty p0 empty empty empty empty empty empty empty empty empty empty empty empty empty empty empty empty empty empty empty empty empty empty empty empty empty empty empty empty empty empty empty empty empty empty empty empty empty empty empty empty empty empty empty empty empty empty empty empty empty empty empty empty empty empty empty empty empty empty empty empty empty
table s3 level 3 = empty empty p0 empty empty empty empty empty empty empty empty empty empty empty empty empty empty empty empty empty empty empty empty empty empty empty empty empty empty empty empty empty empty empty empty empty empty empty empty empty empty empty empty empty empty empty empty empty empty empty empty empty empty empty empty empty empty empty empty empty empty empty empty empty
cores 64
frames x y p0
