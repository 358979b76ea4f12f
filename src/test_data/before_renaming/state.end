
1356105324 8399 8 4 6753
