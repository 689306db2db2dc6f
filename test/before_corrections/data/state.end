
1694867162 26186 27 2 8764
