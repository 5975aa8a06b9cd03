# Makes a page read-only, but leaves core 3 out of the flush. This is unsafe.
cores 4
frames data
table root level 1 = leaf
table leaf level 2 = empty data

write leaf[1] = data:ro
barrier
flush 0.1 leaves on 1 2 4
wait
