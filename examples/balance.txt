Bench 3 analytical balance, tested at 100 g. Doors shut, pan level.

Reference weight: reference = 100.00012 ± 0.00005 g  # certificate
Empty pan: zero = 0.00002 ± 0.00004 g

Three loadings of the weight, a minute apart.
first = 100.00031 ± 0.00012 g
second = 100.00044 ± 0.00012 g
third = 100.00027 ± 0.00025 g  # someone opened the door

loaded = mean(first, second, third)
error = loaded - zero - reference

The same zero is in both of these, so it drops out of their difference.
net_first = first - zero
net_second = second - zero
repeatability = net_second - net_first
nothing = first - first

error_ppm = error / reference * 1e6
