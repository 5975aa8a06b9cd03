# Unmaps a page and frees its frame, with every step in place. This is safe.
cores 2
frames data
table root level 1 = leaf empty
table leaf level 2 = data empty

write leaf[0] = empty
barrier
flush 0.0
wait
free data
