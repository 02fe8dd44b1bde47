# Local writes need an operator each time, and a never-promotable server stays so.
servers a b c
monitors x y z
at 0s delay 5ms 5ms
auto-rebuild
never-promote c
at 500ms stray c
at 1s crash a
at 4s rebuild c
at 5s stray c
at 5.2s rebuild c
end 6s
