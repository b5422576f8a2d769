
3295881192 30699 34 3 12328
