# Replaces a table of small pages with a large one, by break-before-make. This is safe.
cores 4
forbid resize
frames large low high
table root level 1 = leaf empty
table leaf level 2 = low high

write root[0] = empty
barrier
flush 0  # With "leaves", a core could read the table again, and then hold both sizes.
wait
write root[0] = large
barrier
flush 0
wait
free leaf

# --needless lists lines 13 to 15. They only make the large page take effect, and until it does, a
# walk finds an empty entry, which does no harm here. A kernel that can't take a spurious fault still
# needs them.
