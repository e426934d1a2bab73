
2325950241 7413 8 2 5971
