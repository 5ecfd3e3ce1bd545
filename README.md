# replay

Infers the moves between snapshots of a board game, and animates them.
