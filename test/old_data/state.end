
1492828959 2477 6 2 2133
