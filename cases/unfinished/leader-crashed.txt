# The leader crashes after it has barred the replicas.
servers a b c
monitors x y z
at 0s delay 5ms 5ms
at 1s crash a
at 2.25s crash x
end 2.9s
