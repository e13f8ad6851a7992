module degreeaudit

go 1.22
