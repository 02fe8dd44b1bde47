# Most monitors haven't heard from the first preferred server, but no slow server could be better,
# so it's chosen at once.
servers a b c
monitors x y z
at 0s delay 5ms 5ms
never-promote b
prefer c
at 1s crash a
at 1s cut y c
at 1s cut z c
end 3s
