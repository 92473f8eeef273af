// What each sensor gives, in order.
card   2  -1   0   2  -1
scale 12       7   9
probe 85  52  61  44  38
