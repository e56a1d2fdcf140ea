reference,coverage,kind,amount
1001,building,payment,2000
1001,contents,payment,5000
