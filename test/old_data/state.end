
3667901649 2146 7 2 1916
