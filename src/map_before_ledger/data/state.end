
688744629 2976 19 2 1785
