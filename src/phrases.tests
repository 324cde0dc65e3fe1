expect first_few(["a", "b", "c", "d", "e"], ", ") == "a, b, c, d, e"
expect first_few(["a", "b", "c", "d", "e", "f", "g"], ", ") == "a, b, c, d, e, and 2 more"
