.neighbor { display: grid; flex: 1; min-width: 0 }
