[[46, 128], [60, 128], [74, 128]]
