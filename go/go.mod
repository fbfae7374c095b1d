module headlines

go 1.24
