
4203883328 12823 23 2 5881
