.toolbar { display: flex; justify-content: end; }
