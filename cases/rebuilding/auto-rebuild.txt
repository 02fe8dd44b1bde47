# With auto-rebuild, three servers outlast two partitions.
servers a b c
monitors x y z
at 0s delay 5ms 5ms
auto-rebuild
at 1s isolate a
at 4s heal
at 8s isolate b
at 11s heal
end 14s
