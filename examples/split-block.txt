# Replaces a large page with a table of small ones, by break-before-make. This is safe.
cores 8
frames large low high
table root level 1 = middle empty
table middle level 2 = empty large
table fresh level 3 = junk junk

write fresh[0] = low
write fresh[1] = high
write middle[1] = empty
barrier
flush 0.1
wait
check  # No core may use the large page once the small ones can be seen.
write middle[1] = fresh
