
2959921879 21123 38 2 4958
