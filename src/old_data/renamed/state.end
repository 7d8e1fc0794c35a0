
595239009 14196 33 2 6407
