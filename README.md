# Arctic Water Loop Plant

A TCP server on which new operators practice running a village's circulating water loops.
