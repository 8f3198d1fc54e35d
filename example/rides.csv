ride,passenger,phone,pickup,from,to
R1,Ann Lee,+15550101,2027-01-09T04:30+01:00,Old Town,Airport
R2,Bo Novak,+15550102,2027-01-09T04:45+01:00,Harbor,Airport
R3,Cy Okafor,+15550103,2027-01-09T05:15+01:00,Airport,Hillside
R4,Di Marsh,+15550104,2027-01-09T05:40+01:00,Airport,Old Town
R5,Ed Sato,+15550105,2027-01-09T06:10+01:00,Hillside,Airport
R6,Flo Reyes,+15550106,2027-01-09T06:30+01:00,Old Town,Airport
R7,Gus Berg,+15550107,2027-01-09T07:15+01:00,Airport,Harbor
R8,Hana Aziz,+15550108,2027-01-09T03:00+01:00,Hillside,Airport
