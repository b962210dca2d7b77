.map { display: block; width: 100%; border-radius: 18px; box-shadow: 0 0 0 1px #46321f22, 0 4px 0 #a9bd74 }
