# Writes are stalled if none has been acknowledged in the first 1s.
servers a b c
monitors x y z
at 0s delay 5ms 5ms
at 0s lose 100%
end 1s
