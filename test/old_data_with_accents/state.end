
3748842478 2737 6 2 2275
