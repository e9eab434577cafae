repeat 3 { expose 1 }
