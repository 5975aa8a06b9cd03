# Frees a table, but only flushes whole translations. This is unsafe.
cores 2
frames data
table root level 1 = leaf empty
table leaf level 2 = data empty

write root[0] = empty
barrier
flush 0 leaves
wait
free leaf
