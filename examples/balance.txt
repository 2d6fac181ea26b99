Bench 3 analytical balance, tested at 100 g. Doors shut, pan level.

Certificate: reference = 100.00012 g ± 0.10 mg (k=2)
Its drift since then: drift = 0 g ± 50 µg (max)
Empty pan: zero = 0.0000 g (d=0.1 mg)

Five loadings of the weight, a minute apart.
loads = [100.0003, 100.0005, 100.0001, 100.0006, 100.0002] g (d=0.0001)
repeatable = sd(loads) in mg within 0.3

error = loads - zero - reference - drift in mg
allowed = 0.5 mg
accurate = error within allowed

One weighing in the middle of the pan, and one at a corner.
middle = 50.0001 g (like loads)
corner = 50.0012 g (like loads)  # back left

The same zero is in both of these, so it drops out of their difference.
net_middle = middle - zero
net_corner = corner - zero
even = net_corner - net_middle within 0.2 mg
nothing = loads - loads

relative_error = error / reference in ppm
