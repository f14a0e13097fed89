
3003825809 2777 9 2 2133
