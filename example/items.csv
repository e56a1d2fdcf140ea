description,category,location,age_years,repair_cost,replacement_cost,finished
Pumping out,cleanup,basement,0,2000,,yes
Furnace,heating,basement,10,5200,4000,no
Hall walls,drywall,ground_floor,20,10000,14000,no
Den walls,drywall,basement,20,,3000,no
Washer,appliances,basement,2,,900,no
Sofa,furniture,ground_floor,5,,4000,no
Ring,jewelry,ground_floor,30,,1800,no
Painting,art,ground_floor,60,3000,3000,no
