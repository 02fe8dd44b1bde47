# A monitor stands once enough servers answer it.
servers a b c
monitors x y z
at 0s delay 5ms 5ms
at 500ms crash c
at 1s crash a
at 5s restart c
end 7s
