
4261679594 12288 18 2 9556
