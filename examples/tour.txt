# Twelve machines in eight groups, which are mostly full.
join 12
write 680
settle

# A failure breaks two groups. The others take what they can, and one is mended for the rest.
fail 5
run 30
settle

# Newcomers get groups and a share of the blocks.
join 2
settle

# Machine 1 retires. It keeps its old copies for as long as machine 13 can't confirm the new ones.
retire 1
cut 13
run 300
heal
settle
