# The report says that writes are stalled when every message is lost.
servers a b c
monitors x y z
at 0s delay 5ms 5ms
at 1s lose 100%
end 5s
