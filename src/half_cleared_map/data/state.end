
2808401208 3104 22 2 1673
