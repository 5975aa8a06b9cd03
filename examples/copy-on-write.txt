# Gives a shared page's place to its copy, with no break. This is unsafe.
cores 2
forbid remap
frames shared copy
table root level 1 = leaf empty
table leaf level 2 = empty shared:ro

write leaf[1] = copy
barrier
flush 0.1 leaves
wait
