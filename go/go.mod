module duelist

go 1.24
