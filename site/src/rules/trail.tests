import ./notation { strand }

expect furthest_stop(strand("zLB wLP sLP")) == :bramble
expect furthest_stop(strand("zLP wL sLP")) == :pond
expect furthest_stop(strand("zLP wLP sLB")) == :log
expect furthest_stop(strand("zLP wLP sLP")) == :moonflower
