# A server that's down never hears the request for a rebuild.
servers a b c
monitors x y z
at 0s delay 5ms 5ms
at 500ms stray b
at 1s crash b
at 1.2s rebuild b
at 1.4s restart b
end 2s
