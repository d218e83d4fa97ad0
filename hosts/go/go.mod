module bedplanning

go 1.22
