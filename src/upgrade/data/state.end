
375682675 12438 5 3 11844
