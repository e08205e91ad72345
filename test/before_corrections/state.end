
4020708199 12217 25 2 5462
