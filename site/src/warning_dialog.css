.checking { outline: 0 }
