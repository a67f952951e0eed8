# squeeze
Compacts a finished diagram of boxes and right-angled wires, or opens room within it, without changing what is beside, inside or connected to what.
