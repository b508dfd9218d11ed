.zoom { display: flex; margin-left: auto }
