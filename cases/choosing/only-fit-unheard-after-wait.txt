# Most monitors haven't heard from the first preferred server, and a slow server could be better, so
# the leader sits out its wait.
servers a b c d
monitors x y z
acks 2
at 0s delay 5ms 5ms
never-promote b
prefer c
at 1s crash a
at 1s cut y c
at 1s cut z c
at 1s cut x d
end 3s
