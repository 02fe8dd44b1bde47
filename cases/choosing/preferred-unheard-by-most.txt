# A preferred server that most monitors can't reach is passed over.
servers a b c
monitors x y z
at 0s delay 5ms 5ms
prefer c
at 1s crash a
at 1s cut y c
at 1s cut z c
end 8s
