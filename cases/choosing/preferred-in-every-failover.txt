# A preference applies to every failover, and may name the first primary.
servers a b c
monitors x y z
prefer a c
at 0s delay 5ms 5ms
at 1s crash a
at 3s restart a
at 4s crash c
end 6s
