Bench 3 analytical balance, tested at 100 g. Doors shut, pan level.

Certificate: reference = 100.00012 ± 0.00010 g (k=2)
Its drift since then: drift = 0 ± 0.00005 g (max)
Empty pan: zero = 0.0000 g (d=0.0001)

Five loadings of the weight, a minute apart.
loads = [100.0003, 100.0005, 100.0001, 100.0006, 100.0002] g (d=0.0001)
repeatable = sd(loads) within 0.0003 g

error = loads - zero - reference - drift
allowed = 0.0005 g
accurate = error within allowed

One weighing in the middle of the pan, and one at a corner.
middle = 50.0001 g (like loads)
corner = 50.0012 g (like loads)  # back left

The same zero is in both of these, so it drops out of their difference.
net_middle = middle - zero
net_corner = corner - zero
even = net_corner - net_middle within 0.0002 g
nothing = loads - loads

error_ppm = error / reference * 1e6
