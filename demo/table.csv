machine,household,wind,full_db,slow_db
Dozer 1,Ridge Farm,,30,22
Dozer 1,Ridge Farm,w,37,29
Dozer 1,Creek House,,22,16
Truck 7,Ridge Farm,,26,23
Truck 7,Ridge Farm,w,30,27
Crusher,Creek House,,33,
