.map { display: block; width: 100%; border-radius: 18px; user-select: none }
