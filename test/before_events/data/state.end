
2903574343 12692 23 2 8766
