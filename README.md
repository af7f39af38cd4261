# Towel loom pattern feed

A TCP server that feeds weaving patterns to looms with tiny memories. So far it stores designs.
