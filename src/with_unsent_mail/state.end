
4273169063 31982 32 3 14079
