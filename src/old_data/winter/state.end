
481421010 19323 41 2 5702
