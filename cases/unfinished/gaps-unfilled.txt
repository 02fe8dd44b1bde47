# The only server that holds the successor's gaps crashes before they're fetched.
servers a b c
monitors x y z
at 0s delay 5ms 5ms
never-promote b
at 500ms cut a c
at 1s crash a
at 2.45s crash b
end 3s
