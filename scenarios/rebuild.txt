# The primary is cut off, and comes back with writes that the failover left behind. It's set aside
# until an operator has it rebuilt.
servers a b c
monitors x y z

at 0s delay 5ms 5ms
at 1s isolate a
at 4s heal
at 6s rebuild a
end 8s
