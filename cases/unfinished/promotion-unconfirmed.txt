# The successor crashes before it's promoted.
servers a b c
monitors x y z
at 0s delay 5ms 5ms
at 1s crash a
at 2.45s crash b
end 3s
