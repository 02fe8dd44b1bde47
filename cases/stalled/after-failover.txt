# A new primary's writes are stalled by a very slow network.
servers a b c
monitors x y z
at 0s delay 5ms 5ms
at 1s crash a
at 4s delay 30s 30s
end 6s
