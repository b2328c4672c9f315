
2101816551 26869 22 2 5015
