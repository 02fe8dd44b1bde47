# A primary that the monitors hear, and its replicas don't, stays the primary and stalls.
servers a b c
monitors x y z
at 0s delay 5ms 5ms
at 1s cut a b
at 1s cut a c
end 5s
