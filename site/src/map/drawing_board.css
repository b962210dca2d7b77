.picking { position: relative; user-select: none; -webkit-user-select: none }
