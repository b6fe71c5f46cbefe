# Six racks of ten machines. Run this with --room 300.
join 10 rack a
join 10 rack b
join 10 rack c
join 10 rack d
join 10 rack e
join 10 rack f
write 8400
settle
show racks

# Each block has at most one copy in rack a, so the other racks can rebuild them all.
fail rack a
settle
