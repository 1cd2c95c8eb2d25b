p, ul { margin: 0 }
