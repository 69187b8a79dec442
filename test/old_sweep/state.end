
429783760 2306 8 2 1963
