# A primary that's down isn't called stalled, and the report counts the running monitors.
servers a b c
monitors x y z
at 0s delay 5ms 5ms
at 1s crash a
at 1s crash x
at 1s crash y
end 5s
