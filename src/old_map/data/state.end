
1442933476 2583 17 2 1578
