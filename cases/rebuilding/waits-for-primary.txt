# A server that can't reach the primary waits to be rebuilt.
servers a b c
monitors x y z
at 0s delay 5ms 5ms
at 1s isolate a
at 4s heal
at 5s cut a b
at 6s rebuild a
at 7s rebuild a
end 8s
