part,length,quantity
main trunk,1350,96
mirror branch,1080,611
lock branch,930,396
splice cover,112.5,1200
