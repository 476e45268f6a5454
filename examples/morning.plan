# One cold aisle, between two rows of four racks.
floor 3.6 3.6

rack A1 0.6 0 0.6 1.2
rack A2 1.2 0 0.6 1.2
rack A3 1.8 0 0.6 1.2
rack A4 2.4 0 0.6 1.2
rack B1 0.6 2.4 0.6 1.2
rack B2 1.2 2.4 0.6 1.2
rack B3 1.8 2.4 0.6 1.2
rack B4 2.4 2.4 0.6 1.2
blocked pillar 0 0 0.6 0.6
aisle cold1 0.6 1.2 2.4 1.2

probe A1-inlet 0.9 1.2 21.5
probe A4-inlet 2.7 1.2 28.4
probe B1-inlet 0.9 2.4 20.8
probe B4-inlet 2.7 2.4 24.1
