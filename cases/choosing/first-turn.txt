# A failover finishes in its first turn, and a tie goes to the first server that's listed.
servers a b c
monitors x y z
at 0s delay 5ms 5ms
at 1s crash a
end 5s
