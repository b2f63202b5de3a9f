account,name
4000,Product sales
6000,Salaries
6150,Commissions
6210,Trade shows
6400,Rent
