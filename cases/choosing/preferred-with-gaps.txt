# A preferred server's gaps are fetched as usual.
servers a b c
monitors x y z
prefer c
at 0s delay 5ms 5ms
at 500ms cut a c
at 1s crash a
end 3s
