# A replica is rebuilt where it stands and later promoted, and sound servers refuse.
servers a b c
monitors x y z
at 0s delay 5ms 5ms
at 500ms stray b
at 600ms stray b
at 1s rebuild a
at 1s rebuild b
at 1s rebuild c
at 2s crash a
end 5s
