1.000 m: thick by 260% for 24 mm, cut for fine, cut for coarse
1.100 m: thick by 50% for 6 mm
2.000 m: thin by 40% for 100 mm, cut for fine

Length: 2.100 m, faults: 3
from mm           0     10     20     40     80    320
thick    45%      1      0      0      0      0      0
thick   100%      0      0      0      0      0      0
thick   150%      0      0      0      0      0      0
thick   250%      0      0      1      0      0      0
thick   400%      0      0      0      0      0      0
thin     30%      0      0      0      0      1      0
thin     45%      0      0      0      0      0      0
thin     75%      0      0      0      0      0      0
Cuts for fine cloth: 2
Splices for fine cloth: 1
Cuts for coarse cloth: 1
Splices for coarse cloth: 1
The front bottom roller shows no pattern.
The front top roller shows no pattern.
The back bottom roller shows no pattern.

No stretch is full, so there are no figures for evenness.
The lot is too short to judge for fine cloth.
The lot is too short to judge for coarse cloth.
First grade that it passes: none
