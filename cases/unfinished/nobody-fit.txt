# A leader gives up when no barred server is fit, and the report says why none is.
servers a b c
monitors x y z
at 0s delay 5ms 5ms
never-promote b
at 500ms stray c
at 1s crash a
end 4.15s
