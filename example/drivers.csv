driver,phone,base,start,end
Mia,+15550201,Old Town,2027-01-09T04:00+01:00,2027-01-09T09:00+01:00
Noor,+15550202,Harbor,2027-01-09T04:00+01:00,2027-01-09T08:30+01:00
Olaf,+15550203,Hillside,2027-01-09T04:00+01:00,2027-01-09T10:00+01:00
Pia,+15550204,Old Town,2027-01-09T05:00+01:00,2027-01-09T10:00+01:00
