# Fills a new table and links it, with no barrier between. This is unsafe.
cores 2
frames data
table root level 1 = empty empty
table fresh level 2 = junk junk

write fresh[0] = data
write fresh[1] = empty
write root[1] = fresh
