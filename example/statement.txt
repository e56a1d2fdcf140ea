#  Item         Remedy     Claimed       Paid      Held  Disallowed  Why
1  Pumping out  repair    2,000.00   1,200.00      0.00      800.00  underinsurance 500.00; deductible 300.00
2  Furnace      replace   4,000.00   1,200.00  1,500.00    1,300.00  underinsurance 1,000.00; deductible 300.00
3  Hall walls   repair   10,000.00   3,600.00  3,000.00    3,400.00  underinsurance 2,500.00; deductible 900.00
4  Den walls    replace   3,000.00       0.00      0.00    3,000.00  basement 3,000.00
5  Washer       replace     900.00     450.00      0.00      450.00  wear 180.00; basement 220.00; deductible 50.00
6  Sofa         replace   4,000.00   1,800.00      0.00    2,200.00  wear 2,000.00; deductible 200.00
7  Ring         replace   1,800.00     562.50      0.00    1,237.50  jewelry limit 800.00; valuables limit 375.00; deductible 62.50
8  Painting     repair    3,000.00   1,687.50      0.00    1,312.50  valuables limit 1,125.00; deductible 187.50

   Building              19,000.00   6,000.00  4,500.00    8,500.00
   Contents               9,700.00   4,500.00      0.00    5,200.00
   Total                 28,700.00  10,500.00  4,500.00   13,700.00

Payable now: 10,500.00
Held until repairs are finished: 4,500.00
